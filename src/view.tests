import ./app { Settings }
import ./samples
import ./scan { Listing }
import ./sessions { down, escape, listed_by, printed_by, render, screen_of, type_into, with_sheet }
import ./sheet

fn overnight() -> App { App.new(samples.overnight()) }

test "the list says how each shot stands" {
  screen = screen_of(overnight())
  expect screen.contains("3 shots 116 files in 6 sequences")
  expect screen.contains("sh010 1-20 v001 v002 4 to render")
  expect screen.contains("sh020 1-20 v001 v001 complete")
  expect screen.contains("title 1-20 none v003 1 to render")
}

test "the filter looks for every word, in names, versions and layers" {
  expect listed_by(overnight(), ["/SH0"]) == ["sh010", "sh020"]
  expect listed_by(overnight(), ["/sh0 depth\r"]) == ["sh010"]
  expect listed_by(overnight(), ["/v003\r"]) == ["title"]
  expect screen_of(overnight(), ["/q!"]).contains("No shot passes the filter.")
}

test "! leaves the shots with problems, and Escape brings back the rest" {
  expect listed_by(overnight(), ["!"]) == ["sh010", "title"]
  expect listed_by(overnight(), ["/sh\r!"]) == ["sh010"]
  expect listed_by(overnight(), [each("/sh", "/sh\r!"), escape]).size == 3
}

test "the selection stays on its shot as the filter changes" {
  var app = overnight()
  _ = type_into(edit app, [down, down, "!"])
  expect app.selected_shot()?.name == "title"
}

test "a folder with no frames says so" {
  var app = App.new(samples.listing_of(["notes.txt"]))
  expect type_into(edit app, [down, "\r"]).contains("There are no numbered images here.")
}

test "an open shot has a strip for each layer, and says which version supplies what" {
  screen = screen_of(overnight(), ["\r"])
  expect screen.contains("Newest complete version: v001 Frames 1-20, guessed from the files")
  expect screen.contains("beauty 3 to render ▇▇▇▇▇▇▇▇▇×××××××▇")
  expect screen.contains("v002 supplies 1-4,8-9,11-20")
  expect screen_of(overnight(), ["\r", down, down, down]).contains("v001 supplies 5-7,10")
  expect screen_of(overnight(), [down, down, "\r"]).contains("No version can supply 3")
}

test "the selected layer's faults are spelled out" {
  expect screen_of(overnight(), ["\r", down, down])
    .contains("sh010_depth_v002.####.exr\n1 empty: 10\n1 small: 15\n1 old: 18")
}

test "Escape closes a shot, and keeps the filter" {
  expect screen_of(overnight(), ["/sh\r\r", escape]).contains("2 of 3 shots")
}

test "a report covers the shots that pass the filter" {
  expect printed_by(overnight(), ["n\r"])
    == "sh010\tv001\t1-20\nsh020\tv001\t1-20\ntitle\tnone\t1-20\n"
  expect printed_by(overnight(), ["/title\rs\r"]) == "title\tv003\t1-2,4-20\ntitle\tnone\t3\n"
}

test "in an open shot, the ranges are the selected version's" {
  expect printed_by(overnight(), ["\rP\r"])
    == "sh010\tv002\tbeauty\t5-7\nsh010\tv002\tdepth\t10,15,18\n"
  expect screen_of(overnight(), ["\r", down, down, down, "p"])
    .contains("There's nothing to render again.")
}

test "a report is shown first, and Escape goes back" {
  expect screen_of(overnight(), ["P"]).contains("sh010 v002 depth 10, 15, 18")
  expect screen_of(overnight(), ["o"]).contains("notes.txt not an image")
  expect screen_of(overnight(), ["\rp", escape]).contains("v002 supplies")
}

test "ranges that are longer than the screen can be scrolled to their end" {
  paths = List.filled_by(1000, n => "a.{n * 2}.png")
  var app = App.new(samples.listing_of(paths.map(path => path[..])))
  expect type_into(edit app, ["p", "\x1b[F"]).contains("1997")
}

test "f sets a shot's range, and a blank one goes back to the guess" {
  expect screen_of(overnight(), ["\rf11-20\r"]).contains("version: v002 Frames 11-20, as given")
  expect screen_of(overnight(), ["\rf11-20\rf\r"]).contains("version: v001 Frames 1-20, guessed")
  expect screen_of(overnight(), ["\rf11-20", escape]).contains("version: v001 Frames 1-20, guessed")
  expect screen_of(overnight(), ["\rf20-11\r"])
    .contains("Required frames: 20-11\nWrite the first and the last")
}

test "x excuses a layer, but not the last one" {
  expect printed_by(overnight(), ["\r", down, "xp\r"]) == "sh010\tv002\tdepth\t10\n"
  expect printed_by(overnight(), ["\r", down, "xxp\r"]) == printed_by(overnight(), ["\rp\r"])
  expect screen_of(overnight(), ["\r", down, "x", down, "x"]).contains("At least one layer")
}

test "a shot whose problems are solved leaves the list of problems" {
  expect listed_by(overnight(), ["!\rf1-4\r", escape]) == ["title"]
}

test "any keys work on a screen of any size" (choices: List<u8>, columns: u8, rows: u8) {
  var app = overnight(), session = ui.Session.new((Int(columns), Int(rows) / 4))
  _ = render(edit session, edit app)
  for choice in choices.first_items(30) {
    events = session.active_events()
    session.send_event(events[choice % events.size])
    _ = render(edit session, edit app)
    expect app.selected < max(app.shown.size, 1)
  }
}

test "the keys fit on 80 columns, and ? lists the rest" {
  expect screen_of(overnight(), [each("", "\r")]).ends_with("? keys q quit")
  expect screen_of(overnight(), ["?"]).contains("r scan the folder again")
}

test "the list counts what was left out" { expect screen_of(overnight()).contains(", 1 left out") }

test "the list makes room for a shot with no version" {
  var app = App.new(samples.listing_of(["a.1.png"]))
  expect type_into(edit app, []).contains("a 1 unversioned unversioned one frame only")
}

test "a shot of one frame doesn't pass as finished" {
  var app = App.new(samples.single_frames())
  screen = type_into(edit app, [])
  expect screen.contains("sh010 1001-1010 v1 v1 complete")
  expect screen.contains("sh050 2 v1 v1 one frame only")
  expect screen.contains("sh060 1001 v1 v1 one frame only")

  _ = type_into(edit app, ["!"])
  expect app.shots_in_view().map(shot => shot.name) == ["sh050", "sh060"]
}

test "a shot that's given a range of one frame is finished" {
  range = ranges.Span { first: 1001, last: 1001 }
  var app = App.new(samples.listing_of(["sh060_v1.1001.exr"]), Settings { range })
  expect type_into(edit app, []).contains("sh060 1001 v1 v1 complete")
  expect type_into(edit app, ["!"]).contains("No shot passes the filter.")
}

test "the list says how each shot stands against the sheet" {
  app = with_sheet(samples.short_night(), samples.short_night_sheet)
  screen = screen_of(app)
  expect screen.contains("sh010 1001-1010 none v1 5 to render")
  expect screen.contains("sh020 1003-1008 v2 v2 complete")
  expect screen.contains("sh030 1001-1004 none - not started ×××")
  expect screen.contains("sh090 1001-1010 v1 v1 not on sheet")
  expect listed_by(app, ["!"]) == ["sh010", "sh030"]
}

test "a due version with no file isn't started, though an older one is complete" {
  listing = samples.sequences(["sh010_v003.#.exr", "sh020_v004.#.exr"])
  app = with_sheet(listing, "shot,frames,version\nsh010,1001-1010,v4\nsh020,1001-1010,v4")
  expect screen_of(app).contains("sh010 1001-1010 v003 v4 not started")
  expect screen_of(app, ["\r"]).contains("v4 10 to render\nmain 10 to render ×××")
  expect listed_by(app, ["!"]) == ["sh010"]
}

test "a shot of one frame is only in doubt while it's off the sheet" {
  app = with_sheet(samples.single_frames(), "shot,frames\nsh060,1001")
  expect screen_of(app).contains("sh050 2 v1 v1 one frame only")
  expect screen_of(app).contains("sh060 1001 v1 v1 complete")
  expect listed_by(app, ["!"]) == ["sh050"]
}

test "the sheet outranks --range" {
  range = ranges.Span { first: 1001, last: 1012 }
  expect printed_by(with_sheet(samples.short_night(), samples.short_night_sheet, range), ["p\r"])
    == "sh010\tv1\tmain\t1006-1010\nsh030\t-\tmain\t1001-1004\nsh090\tv1\tmain\t1011-1012\n"
}

test "f only says to edit the sheet, and an earlier f holds again once the shot has left it" {
  var app = with_sheet(samples.short_night(), "shot,frames")
  _ = type_into(edit app, ["\rf1001-1002\r"])
  app.load(none, sheet.parse(samples.short_night_sheet))
  screen = type_into(edit app, ["f"])
  expect screen.contains("Frames 1001-1010, from the sheet") and screen.contains("edit the sheet")
  expect not app.is_typing()

  app.load(none, sheet.parse("shot,frames"))
  expect screen_of(app).contains("Frames 1001-1002, as given")
}

test "x excuses and restores the sheet's layers, and no others" {
  listing = samples.sequences(["sh010_beauty_v1.#.exr"], without_1004: ["sh010_depth_v1.#.exr"])
  app = with_sheet(
    listing,
    "shot,layer,frames\nsh010,beauty,1001-1010\nsh010,matte,\"1001-1003,1008\"",
  )
  on_depth = screen_of(app, ["\r", down, down, "x"])
  expect on_depth.contains("depth not on sheet\n") and on_depth.contains("edit the sheet")
  expect not on_depth.contains("missing: 1004")

  expect screen_of(app, ["\r", down, down, down, "x"]).contains("matte excused")
  expect printed_by(app, ["\r", down, down, down, "xn\r"]) == "sh010\tv1\t1001-1010\n"
  expect printed_by(app, ["\r", down, down, down, "xxp\r"]) == "sh010\tv1\tmatte\t1001-1003,1008\n"
  expect screen_of(app, ["\r", down, "x", down, down, "x"]).contains("At least one layer")
}

test "the screen prints steps as the reports do" {
  app = with_sheet(samples.on_twos(), samples.on_twos_sheet)
  expect screen_of(app).contains("sh010 1001-1021x2 none v1 7 to render")
  expect screen_of(app, ["\r"]).contains("Frames 1001-1021x2, from the sheet")
  expect screen_of(app, ["\r"]).contains("No version can supply 1003-1007x2,1013,1017-1021x2")
  expect screen_of(app, ["\r", down]).contains("7 missing: 1003-1007x2,1013,1017-1021x2\n\n")
}

test "a long list of frames leaves room for an open shot's rows" {
  app = with_sheet(Listing {}, "shot,frames\na,\"1-4000x4,2-4000x4\"")
  expect screen_of(app, ["\r"]).contains("…, from the sheet")
  expect screen_of(app, ["\r"]).contains("main 2,000 to render")
}

test "a missing hold is one frame to render, and is the shot's only frame once it's alone" {
  app = with_sheet(samples.held_background(), samples.held_background_sheet)
  expect screen_of(app).contains("sh010 1001-1010 v1 v3 1 to render {"0".repeat(19)}\n")
  expect printed_by(app, ["\r", down, "xn\r"]) == "sh010\tv2\t1\n"
}

test "in an open shot, a layer on twos has blanks in its strip, and a hold has none" {
  listing = samples.listing_of(["a_bg_v1.0099.exr", "a_fg_v1.0001.exr", "a_fg_v1.0002.exr"])
  screen = screen_of(with_sheet(listing, "shot,layer,frames\na,bg,hold 99\na,fg,1-3x2"), ["\r"])
  expect screen.contains("bg complete {"▇".repeat(45)}\n")
  expect screen.contains("fg 1 to render {"▇".repeat(15)} {"×".repeat(15)}\n")
}
