import ./app { App }
import ./samples
import ./scan { Listing }
import ./sessions { down, escape, printed_by, screen_of, type_into, with_sheet }
import ./sheet

test "a new scan keeps the open shot and its choices, or closes one that's gone" {
  var app = App.new(samples.overnight())
  _ = type_into(edit app, ["\rf1-2\r", down, down, down])
  app.load(samples.listing_of(["a.1.png", "sh010_v3.1.png"]))
  expect type_into(edit app, [])
    .contains("sh010\nNewest complete version: none Frames 1-2, as given")
  app.load(samples.listing_of(["a.1.png"]))
  expect app.open_shot() is none
}

test "deleting an excused stray doesn't excuse the real layer" {
  renders: List<Str> = ["sh010_beauty_v1.1.exr", "sh010_depth_v1.1.exr", "sh010_depth_v1.2.exr"]
  var app = App.new(samples.listing_of(["sh010_beauty_v1-2.exr"] + renders))
  _ = type_into(edit app, ["\r", down, "x"])
  app.load(samples.listing_of(renders))
  _ = type_into(edit app, ["p\r"])
  expect app.output == "sh010\tv1\tbeauty\t2\n"
}

test "an excused layer is required again if it's the last one left on the sheet" {
  var app = with_sheet(Listing {}, "shot,layer,frames\na,bg,1\na,fg,2")
  _ = type_into(edit app, ["\r", down, "x"])
  app.load(none, sheet.parse("shot,layer,frames\na,bg,1\na,fg,3"))
  expect printed_by(app, ["p\r"]) == "a\t-\tfg\t3\n"
  app.load(none, sheet.parse("shot,layer,frames\na,bg,1"))
  expect printed_by(app, ["p\r"]) == "a\t-\tbg\t1\n"
}

test "an excuse ends for good once the shot has no layer of that name" {
  (beauty, preview, depth) =
    ("sh010_beauty_v1.#.exr", "sh010_depth_v1.#.jpg", "sh010_depth_v1.#.exr")
  var app = App.new(samples.sequences([beauty, preview]))
  _ = type_into(edit app, ["\r", down, down, "x"])
  app.load(samples.sequences([beauty, preview]))
  expect screen_of(app).contains("depth excused")

  app.load(samples.sequences([beauty, preview], without_1004: [depth]))
  expect printed_by(app, ["p\r"]) == "sh010\tv1\tdepth.exr\t1004\n"
  app.load(samples.sequences([beauty], without_1004: [depth]))
  expect printed_by(app, ["p\r"]) == "sh010\tv1\tdepth\t1004\n"
}

test "an excuse doesn't pass to another shot with a name that changes hands" {
  first = ["title/title_end_v1.#.exr", "title/title_end_depth_v1.1001.exr"]
  second = ["title/end_title_v2.#.exr", "title/end_title_depth_v2.1001.exr"]
  var app = App.new(samples.sequences([second[0], second[1]]))
  _ = type_into(edit app, ["\r", down, "x", escape])
  app.load(samples.sequences([second[0], second[1]]))
  expect printed_by(app, ["p\r"]).is_empty()

  app.load(samples.sequences([first[0], first[1], second[0], second[1]]))
  expect printed_by(app, ["p\r"])
    == "title/end\tv1\tdepth\t1002-1010\ntitle/end_title\tv2\tdepth\t1002-1010\n"

  _ = type_into(edit app, ["\r", down, "x", escape])
  app.load(samples.sequences([second[0], second[1]]))
  expect printed_by(app, ["p\r"]) == "title/end\tv2\tdepth\t1002-1010\n"
}
