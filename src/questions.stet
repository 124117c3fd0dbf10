// The page for volunteer experts. Its pictures are inside it, so it can be sent as one file.
import codec
import io
import markup
import ./album { LeftOut }
import ./census { Record }
import ./inquiry { Inquiry, Reply }
import ./photo { Photo }
import ./report
import ./results { Results }
import ./setup { Setup }

const top: Html = embed "questions.html"

const instructions: Html = """
  <p>For each question, please reply with its file name and the most specific name that you're sure
  of: a species, a genus or a family. If it's a moth or anything else, reply "not a butterfly".
  If you can't tell, reply "unsure".</p>
  """

const no_picture: Html = "<p>A picture is missing here, since it was changed or removed.</p>"
const no_questions: Html = "<p>There are no questions about this walk.</p>"

// `left_out` has the pictures that have changed or gone since the run began.
pub data Page { questions: Size, left_out: List<LeftOut> }

// The page is written a picture at a time, since each may be many megabytes. Only saving it can
// fail, so no picture can keep the experts from having one.
pub fn save(asked: [Record], walk: Path, given: Setup, saved: Results) -> Page fails io.Error {
  var left_out = List<LeftOut>()
  saved.save_report_with("questions.html", add => {
    add(top.text())
    add((if asked.is_empty() { no_questions } else { instructions }).text())
    for record in asked {
      add(question(record, given).text())
      for photo in record.sighting.angles().first_items(given.settings.max_pictures) {
        jpeg = album.reread(walk, photo) catch file {
          left_out.push(file)
          add(no_picture.text())
          continue
        }

        add(figure(photo, jpeg, record.inquiry, given).text())
      }
    }
  })

  Page { questions: asked.size, left_out }
}

fn question(record: Record, given: Setup) -> Html {
  asking: Html = if record.verdict.basis is :out_of_season(species) {
    listed = given.checklist.species.get(species) else panic("a name comes from the checklist")
    season = "{listed.season}"
    who_says = if record.ruling is some(:by_walker(_, _)) {
      "The walker says"
    } else {
      "The identifiers say"
    }

    """
      {who_says} {report.describe(species, given.checklist)}, but its listed season is
      {season}. Can you confirm it?
      """
  } else if record.verdict.name == :unidentified {
    "The identifiers couldn't settle on a family. What is it?"
  } else {
    """
      The identifiers got as far as {report.describe(record.verdict.name, given.checklist)}.
      Which species is it?
      """
  }

  when = "{record.sighting.date()} at {report.clock_time(record.sighting.start())}"
  """
    <h2>{record.sighting.angles()[0].name}</h2>
    <p>{record.place.label()}, {when}</p>
    <p><strong>{asking}</strong></p>
    """
}

fn figure(photo: Photo, jpeg: [u8], inquiry: Inquiry, given: Setup) -> Html {
  source = Url.picture("data:image/jpeg;base64,{codec.base64(jpeg)}") else panic("that's a picture")
  var opinions = List<Html>()
  if inquiry.rounds.first_where(round => round.photo == photo) is some(round) {
    for index, service in given.identifiers {
      opinions.push("<li>{service.name}: {opinion(round.replies[index])}</li>")
    }
  }

  """
    <figure><img src="{source}" alt="{photo.name}"><figcaption><ul>{opinions}</ul></figcaption></figure>
    """
}

const max_candidates_shown = 3

fn opinion(reply: Reply?) -> Text {
  match reply {
    none => "no reply"
    some(:declined) => "declined the picture"
    some(:candidates([])) => "no idea"
    some(:candidates(candidates)) => candidates
      .sorted_by(candidate => -candidate.score)
      .first_items(max_candidates_shown)
      .map(candidate => "{candidate.name} {(candidate.score * 100.0).to_fixed(0)}%")
      .join(", ")
  }
}
