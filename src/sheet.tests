// A line for each row, with a * for a blank layer.
fn rows_in(text: Str) -> List<Text> {
  var lines = List<Text>()
  for shot, plan in parse(text) {
    start = "{shot} {plan.due?.label else "-"}"
    for layer, need in plan.named { lines.push("{start} {layer} {need.frames.text()}") }
    if plan.others is some(need) { lines.push("{start} * {need.frames.text()}") }
  }

  lines
}

fn outcome(text: Str) -> Text {
  _ = parse(text) catch e { return e.message() }
  "accepted"
}

test "a spreadsheet's export is read" {
  text = "\u{feff}Version,Notes,FRAMES,Shot\r\nv4,\"new logo, \"\"final\"\"\",1001-1010,sh010\r\n"
    + ",,,\r\nv4,,1001-1010, sh020\r\n"
  expect rows_in(text) == ["sh010 v4 * 1001-1010", "sh020 v4 * 1001-1010"]
}

test "spaces around fields are ignored, inside quotes and outside them" {
  expect rows_in("\u{feff}\"shot\" , frames \n \" a b \" , \"1-3,8\" ") == ["a b - * 1-3,8"]
}

test "other columns are ignored, even if they're repeated or are all that a row has" {
  expect rows_in("\nnote,shot,frames,note,,\nAct 1,,,,,\n,a,1,,,late") == ["a - * 1"]
  expect rows_in("shot,frames").is_empty()
}

test "a row may be short, or end in more blanks" {
  expect rows_in("shot,frames,layer\na,1\nb,2,,,") == ["a - * 1", "b - * 2"]
}

test "a shot's rows are gathered by its exact name" {
  expect rows_in("shot,layer,frames,version\na,bg,1,\nA,bg,2,\na,BG,3,ver 2\na,,4,V002")
    == ["a ver 2 bg 1", "a ver 2 BG 3", "a ver 2 * 4", "A - bg 2"]
}

test "a step in any row counts for its shot alone" {
  sheet = parse("shot,layer,frames\na,fg,1-9x2\na,bg,1\nx,x,\"1,3,5\"")
  expect sheet.values().map(plan => plan.uses_step) == [true, false]
}

fn third_row(row: Str) -> Text {
  outcome("shot,layer,frames,version\nsh010,beauty,1-10,v2\n{row}\n")
}

test third_row {
  "sh010,beauty,11-20,"   => "row 3: an earlier row has the same shot and layer"
  "sh010,depth,1-10,v3"   => "row 3: this shot's version is already v2"
  ",depth,1-10,"          => "row 3: the shot is blank"
  ",,,v2"                 => "row 3: the shot is blank"
  "sh020,,,"              => "row 3: the frames are blank"
  "sh020,,10-1,"          => "row 3: the frames run backward"
  "sh020,,1-10x0,"        => "row 3: the frames have a step of 0"
  "sh020,,1-200001x2,"    => "row 3: there are over 100,000 stepped frames"
  "sh020,,1-10,final"     => "row 3: the version must be such as v4"
  "sh020,,1-10,4"         => "row 3: the version must be such as v4"
  "sh020,,1-10,v4."       => "row 3: the version must be such as v4"
  "sh010,depth,1-10,v002" => "accepted"
  "sh020,,1-200000x2,"    => "accepted"
}

test outcome {
  ""                            => "row 1: there's no shot column"
  "name,frames\na,1"            => "row 1: there's no shot column"
  "shot\na"                     => "row 1: there's no frames column"
  "shot,frames,layer, Layer"    => "row 1: the layer column is repeated"
  "shot,frames\na,1\na,2"       => "row 3: an earlier row has the same shot and layer"
  "shot,frames\n\na,\"1\nb,2\n" => "row 3: broken CSV: a quote isn't closed"
}

test "frames that lost their quotes are refused" {
  expect outcome("shot,frames\na,1-3,8").starts_with("row 2: broken CSV: more fields than columns")
}

test "rows are numbered as a spreadsheet does" {
  last = each("b,,", "b,1,\"x\"y", "b,1,\"")
  expect outcome("shot,frames,notes\r\na,1,\"two\nlines\"\r\n\r\n,,\r\n{last}")
    .starts_with("row 5:")
}
