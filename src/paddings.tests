import ./samples { layers_of }

test "a sequence that's padded differently fills no gap, in any version" {
  (number, padding) = each(("02", "##"), ("2", "#"))
  expect layers_of(["a_v1.0001.exr", "a_v1.0003.exr", "a_v1.{number}.exr", "a_v2.{number}.exr"])
    == [
      "a v2 main~a_v*.{padding}.exr 2",
      "a v1 main~a_v*.####.exr 1,3",
      "a v1 main~a_v*.{padding}.exr 2",
    ]
}

test "numbers may outgrow their padding, or go below zero" {
  expect layers_of(["a.0.png", "a.9.png", "a.10.png"]) == ["a unversioned main 0,9-10"]
  expect layers_of(["a.099.png", "a.100.png", "a.1000.png"]) == ["a unversioned main 99-100,1000"]
  expect layers_of([each("a.-001.png", "a.-0001.png"), "a.0000.png"]) == ["a unversioned main -1-0"]
  expect layers_of(["a.-10.png", "a.000.png"]) == ["a unversioned main -10,0"]
}

test "a negative number that's padded differently fills no gap" {
  paths: List<Str> = ["a.-003.exr", "a.-001.exr", "a.0000.exr"]
  number = each("-2", "-02", "-0002", "-00002")
  expect layers_of(paths + ["a.{number}.exr"]) == [
    "a unversioned main~a.####.exr -3,-1-0",
    "a unversioned main~a.{"#".repeat(number.size)}.exr -2",
  ]
}

test "one renderer's numbers are one sequence, whether or not the sign takes a digit's place" {
  (width, sign_width) = (each(1..=4), each(0, 1))
  paths = List.filled_by(241, at => {
    if at < 120 {
      "a.-{(120 - at).zero_pad(width - sign_width)}.exr"
    } else {
      "a.{(at - 120).zero_pad(width)}.exr"
    }
  })

  expect layers_of(paths.map(path => path[..])) == ["a unversioned main -120-120"]
}
