// Which files of a walk's folder are counted, and where.
import file_details
import server/scenarios { Peers, main_host, remove_file, write_file }
import ./fake_identifiers { Identifiers, pictures_seen_by }
import ./helpers {
  butterflies, is_refused, meadow, move_photo, saved, shoot, sightings_shown, with_setup, wood,
}

with scenarios
with Peers = Identifiers {}

// ## Bursts and copies

test "a burst is counted once, even across folders and with copies" {
  with_setup(() => {
    shoot("100/9999.JPG", "10:00:00", place: meadow)
    shoot("101/0001.JPG", "10:00:01", place: meadow)
    shoot("101/0002.jpeg", "10:00:12", place: meadow, label: "c")
    shoot("copy with another time.jpg", "15:00:00", place: meadow, label: "c")
    shoot("garden.jpg", "12:00:00", place: (52.0, 0.0))
    run = butterflies("count walk")
    expect (run.exit_code, run.stderr) == (0, "")
    expect run.stdout == """
      Meadow          2
        Unidentified  2
      Wood            0
      (off the path)  1
        Unidentified  1
      Total           3

      Questions for experts: 3 of 3 hard sightings, in walk/results/questions.html

      """
  })
}

test "making a copy doesn't take away a picture's position or its name" {
  with_setup(() => {
    shoot("IMG_1.jpg", "10:00:00", "Pieris", label: "a")
    shoot("Emailed/IMG_1.jpg", "10:00:00", "Pieris", place: none, label: "a")
    command = each("count walk", "answer walk IMG_1.jpg Pieris --by Ann")
    expect butterflies(command).counts() == "Meadow 0; Wood 1; Pieris (genus) 1; Total 1"
  })
}

test "whichever copies have a position, the first of them counts, and any can be answered" {
  places: [(F64, F64)?] = [each(none, meadow), each(none, wood), each(none, meadow)]
  stretch = match places.find_where(place => place is not none) {
    none => "(no position)"
    some(1) => "Wood"
    some(_) => "Meadow"
  }

  with_setup(() => {
    for i, place in places { shoot("{i}.jpg", "10:00:00", place: place, label: "a") }
    for i in 0..places.size {
      expect butterflies("answer walk {i}.jpg Pieris --by E{i}").exit_code == 0
      expect saved("sightings.csv").replace(`"`, "").lines()[1..]
        == ["2027-07-17,10:00:00,{stretch},Pieris,,named by E{i},0,0.jpg"]
    }
  })
}

test "renaming a copy that has another time doesn't move its picture to another sighting" {
  with_setup(() => {
    shoot("1.jpg", "10:00:00", "Peacock")
    shoot("2.jpg", "10:00:05", "Peacock", label: "b")
    shoot("emailed.jpg", "19:30:00", "Peacock", label: "b")
    expect butterflies("count walk").counts().ends_with("Total 1")

    move_photo("emailed.jpg", "0.jpg")
    expect butterflies("count walk").counts().ends_with("Total 1")
    expect sightings_shown() == "1.jpg 0.jpg"
  })
}

// ## Files that aren't counted

fn make_link(target: Path, at: Path) {
  main_host().edit_disk(disk => {
    with Fs, Disk, FileInfo, FileControl = edit disk {
      file_details.make_symlink(target, at) catch _ { panic("the name is free") }
    }
  })
}

test "a picture that can't be used is named, and the rest are counted" {
  with_setup(() => {
    shoot("a.jpg", "10:00:00")
    shoot("b.jpg", "unknown")
    for name in ["c.jpg", "._a.jpg", ".trash/x.jpg", "raw/a.CR3", "d.heic", "notes.txt"] {
      write_file("walk/{name}", "other")
    }

    run = butterflies("count walk")
    expect (run.exit_code, run.counts()) == (1, "Meadow 0; Wood 1; Unidentified 1; Total 1")
    expect run.stderr.lines() == [
      "butterflies: left out b.jpg: it doesn't say when it was taken",
      "butterflies: left out c.jpg: it isn't a JPEG",
      "butterflies: left out d.heic: only JPEG files can be read",
    ]
  })
}

test "a picture with a rarer extension is counted or named, and so is a linked folder" {
  with_setup(() => {
    shoot("a.jfif", "10:00:00", "Peacock")
    write_file("walk/b.HIF", "\0\0\0 ftypheix")
    make_link("/card/DCIM", at: "walk/card")
    run = butterflies("count walk")
    expect (run.exit_code, run.counts()) == (1, "Meadow 0; Wood 1; Peacock (Aglais io) 1; Total 1")
    expect run.stderr.lines() == [
      "butterflies: left out b.HIF: it looks like a picture, but isn't a .jpg file",
      "butterflies: left out card: it's a link, which isn't followed",
    ]
  })
}

test "whatever a picture is called, it's counted or named, and other files are passed over" {
  (start, is_picture): ([u8], Bool) = each(
    ([0xff, 0xd8, 0xff, 0xe1], true),
    ([0x89, 'P', 'N', 'G'], true),
    ("GIF89a", true),
    ("II*\0", true),
    ("MM\0*", true),
    ("IIU\0", true),
    ("\0\0\0 ftypheic", true),
    ("\0\0\0 ftypmif1", true),
    ("\0\0\0 ftypmp42", false),
    ("Sunny, with a light wind", false),
    ("", false),
  )
  with_setup(() => {
    names = ["a", "b.HIF", "c.mpo", "d.rwl", "e.JPG ", "f.jpg.part", "in.a.folder/g", "h.new"]
    for name in names { write_file("walk/{name}", concat([start, [0; 16]])) }
    write_file("walk/empty", "")
    shoot("video.THM", "10:00:00")

    run = butterflies("count walk")
    expect run.exit_code == if is_picture { 1 } else { 0 }
    expect run.stderr.lines().size == if is_picture { names.size } else { 0 }
    expect names.all(name => run.stderr.contains("left out {name}: ") == is_picture)
  })
}

test "a phone's picture is named, even if a camera's JPEG has its name" {
  (other, named) = each(
    ("camera/IMG_1.JPG", "phone/IMG_1.HEIC"),
    ("camera/IMG_2.JPG", "IMG_2.png"),
    ("camera/100/IMG_3.JPG", "phone/100/IMG_3.heic"),
    ("IMG_4.HEIC", "raw/IMG_4.CR3"),
  )
  with_setup(() => {
    for name in [other, named] { write_file("walk/{name}", "not a real picture\n") }
    run = butterflies("count walk")
    expect (run.exit_code, run.counts()) == (1, "Meadow 0; Wood 0; Total 0")
    expect run.stderr.contains("left out {named}: ")
  })
}

test "a picture is passed over only for a JPEG beside it, or if it's raw, for one anywhere" {
  raw = "arw cr2 CR3 crw dng nef nrw orf pef raf raw rw2 srw".words().list()
  others = "avif HEIC heif jxl png tif tiff webp gif hif rwl".words().list()
  folders = ["", "a/", "b/", "a/a/", "b/a/", "a.b/"]
  jpeg_folder = folders[each(0..folders.size)]
  with_setup(() => {
    shoot("{jpeg_folder}1.JPG", "10:00:00", "Peacock")
    var expected = List<Text>()
    for folder in folders {
      for extension in raw + others {
        for stem in ["1", "2"] {
          name = "{folder}{stem}.{extension}"
          write_file("walk/{name}", concat(["II*\0", [0; 16]]))
          has_twin = stem == "1" and (folder == jpeg_folder or raw.has(extension))
          if not has_twin { expected.push("butterflies: left out {name}") }
        }
      }

      write_file("walk/{folder}1.xmp", "This isn't a picture.")
    }

    run = butterflies("count walk")
    expect run.exit_code == 1 and run.counts().ends_with("Total 1")
    expect run.stderr.lines().map(line => "{line.cut_last(':').0}").sorted() == expected.sorted()
  })
}

test "pictures in results and in hidden folders aren't counted" {
  with_setup(() => {
    for i, name in ["deep/results/a.jpg", "results/b.jpg", "deep/.trash/c.jpg"] {
      shoot(name, "1{i}:00:00", "Peacock", label: "{i}")
    }

    run = butterflies("count walk")
    expect run.exit_code == 0
      and run.counts().ends_with("Total 1")
      and pictures_seen_by("beta") == "0"
  })
}

test "hidden files, results and a video's thumbnail go unmentioned, but a misnamed picture doesn't" {
  with_setup(() => {
    for name in ["._IMG_1.JPG", ".trash/IMG_2.JPG", "results/IMG_3.JPG"] {
      write_file("walk/{name}", "not a real picture\n")
    }

    write_file("walk/MVI_4.THM", "GIF89a not a real picture\n")
    quiet = butterflies("count walk")
    expect (quiet.exit_code, quiet.counts(), quiet.stderr) == (0, "Meadow 0; Wood 0; Total 0", "")

    write_file("walk/wings.dat", "GIF89a not a real picture\n")
    run = butterflies("count walk")
    expect (run.exit_code, run.stdout) == (1, quiet.stdout)
    expect run.stderr.contains("wings.dat: it looks like a picture")
  })
}

// ## Places

test "without GPS, times.csv places the sightings" {
  with_setup(() => {
    shoot("a.jpg", "10:20:00", place: none)
    expect butterflies("count walk").counts().contains("(no position) 1")

    write_file("walk/times.csv", "stretch,start\nLane,10:00\nPond,10:15")
    expect butterflies("count walk").counts() == "Lane 0; Pond 1; Unidentified 1; Total 1"
  })
}

test "times.csv needs no path.csv, and a stretch that's walked twice is listed once" {
  with_setup(() => {
    remove_file("setup/path.csv")
    write_file("walk/times.csv", "stretch,start\nWood,10:00\nMeadow,10:10\n,10:20\nWood,10:30\n")
    run = butterflies("count walk")
    expect (run.exit_code, run.stdout) == (0, "Wood    0\nMeadow  0\nTotal   0\n")
  })
}

test "times.csv is refused if it goes by a 12-hour clock" {
  with_setup(() => {
    write_file("walk/times.csv", "stretch,start\nLane,12:50\nWood,01:10\n")
    expect is_refused("count walk", "24-hour clock")
  })
}
