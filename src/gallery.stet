// The walker's own page of sightings. It refers to the photographs, and doesn't hold them.
import markup
import system
import ./census { Record }
import ./checklist { Checklist }
import ./photo { Photo }
import ./report

const top: Html = embed "gallery.html"

const no_sightings: Html = "<p>There are no sightings in this walk.</p>"

pub fn page(records: [Record], checklist: Checklist) -> Text {
  sections = if records.is_empty() {
    [no_sightings]
  } else {
    records.map(record => section(record, checklist))
  }

  whole: Html = "{top}{sections}"
  whole.into_text()
}

fn section(record: Record, checklist: Checklist) -> Html {
  seen = record.sighting
  when = "{seen.date()} at {report.clock_time(seen.start())}"
  """
    <section>
    <h2>{report.describe(record.verdict.name, checklist)}</h2>
    <p>{record.place.label()}, {when}: {report.explain(record, checklist)}</p>
    {seen.photos.map(photo => figure(photo))}</section>

    """
}

// A picture has its size before it loads, or the browser would find them all in view at once.
fn figure(photo: Photo) -> Html {
  file = address_of(photo)
  """
    <figure>
    <a href="{file}"><img src="{file}" alt="" width="240" height="180" loading="lazy"></a>
    <figcaption>{photo.name}<br>{report.clock_time(photo.taken)}</figcaption>
    </figure>

    """
}

// It's relative to the results folder, so the walk can be moved. It's made from the name's bytes on
// the disk, which `Href.append_path` would get wrong for a name that isn't UTF-8.
fn address_of(photo: Photo) -> Href {
  parts = system.raw_name_bytes(photo.name).split('/').map(part => part.percent_encode())
  safe_href("../{parts.join("/")}") else panic("an encoded path is a safe address")
}
