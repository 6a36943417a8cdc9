fn read(text: Str, missing_codes: [Code] = []) -> Record {
  var reader = Reader.new(missing_codes)
  for line in text.lines() { reader.add_line(line) }
  reader.finish().record
}

fn rewritten(text: Str, missing_codes: [Code] = []) -> Text {
  var out = List<u8>()
  write(read(text, missing_codes), piece => out.extend(piece))
  out.utf8_lossy()
}

test "a table is read and written back" {
  text = "\"Time, local\",2.5m,10\n2026-03-01 06:00:00,28.10,\n2026-03-01 06:01:00,28.15,-1.00\n"
  record = read(text)
  expect record.heading.sensors.map(sensor => sensor.depth) == [2_500, 10_000]
  expect record.row(0)[0] == 281_000_000 and record.row(0)[1] is none
  expect rewritten(text) == text
}

test "a heading's names come back as they were" (time_name: Text) {
  name = time_name.replace("\n", "")
  if stamps.parse(name.trim()) is not none { return }

  heading = read(rewritten("\"{name.replace("\"", "\"\"")}\", 2.5 m,\"1\"\n")).heading
  expect heading.time_name == name
  expect heading.sensors
    == [Sensor { name: " 2.5 m", depth: 2_500 }, Sensor { name: "1", depth: 1_000 }]
}

test "readings are written with the most places that any had" {
  expect rewritten("t,1,2\n\n\"0\", 28 ,\"27.25\"\n") == "t,1,2\n0,28.00,27.25\n"
}

test "times are written in the first row's zone" {
  expect rewritten("t,1\n2026-03-01T06:00:00+10:00,28\n2026-03-01T06:00:00Z,28\n")
    == "t,1\n2026-03-01T06:00:00+10:00,28\n2026-03-01T16:00:00+10:00,28\n"
}

test "a failed sensor's cell is empty, NA, NaN or a named code" {
  expect rewritten("t,1,2,3,4,5,6,7\n0,,NA,nan,-4.000,ERR,-40,0\n", ["-4", "ERR"])
    == "t,1,2,3,4,5,6,7\n0,,,,,,-40,0\n"
}

fn is_taken_for(code: Code, cell: Str) -> Bool {
  read("t,1\n0,{cell}\n", [code]).readings[0] is none
}

test "a code that's a number is known however it's padded" {
  expect is_taken_for(
    each("85", "+85.0", "085."),
    each("85", "85.000", "+85.00", "085.0", "\"85\""),
  )
  expect is_taken_for(each("-999.9", "-0999.90"), each("-999.9", "-00999.900"))
  expect is_taken_for(each("0", ".0"), each("0", "0.00", "+00", ".0"))
}

test "no other reading is taken for a code" {
  expect not is_taken_for("85", each("8.5", "85.01", "85.00000001", "0.85", "8"))
  expect is_taken_for("85", "-85") fails Error { problem: :impossible_reading(_), .. }
  expect not is_taken_for("10", each("-10", "1", "100", "1.0"))
  expect not is_taken_for(each(".", "-", "+", "", "-."), each("0", ".0", "-.0", "-0.00"))
}

// Every way to write a number in up to five of these characters, with its value.
fn short_numbers() -> List<(Text, F64)> {
  var texts: List<Text> = [""], numbers = List<(Text, F64)>()
  for _ in 0..5 {
    texts = texts.flat_map(text => ["+", "-", ".", "0", "1"].map(next => "{text}{next}"))
    for text in texts { numbers.push((text, text.to_float() else continue)) }
  }

  numbers
}

test "a code that's a number names just the cells of the same value" {
  numbers = short_numbers()
  expect ["-.0", "+1.", "0.010"].all(form => numbers.any(((text, _)) => text == form))

  cells = numbers.filter(((_, value)) => -50.0 <= value <= 150.0)
  for (code, named) in numbers {
    wrong = cells.filter(((cell, value)) => is_taken_for(Code(code), cell) != (value == named))
    expect wrong == []
  }
}

test "a mistake is refused with its line" {
  expect read("") fails Error { line: 1, problem: :no_heading }
  expect read("0,28.1,27.2\n") fails Error { line: 1, problem: :no_heading }
  expect read("time;1;2\n") fails Error { line: 1, problem: :bad_heading }
  expect read("t,{each("top", "-1", "11001", "nan")}\n") fails Error {
    line: 1,
    problem: :bad_depth(_),
  }

  expect read("t,1\nnoon,28\n") fails Error { line: 2, problem: :bad_time(_) }
  expect read("t,1\n0,28\n\n1,28,27\n") fails Error { line: 4, problem: :wrong_width(3, 2) }
  expect read("t,1\n0,hot\n") fails Error { line: 2, problem: :bad_reading(_) }
  expect read("t,1\n0,-999\n") fails Error { line: 2, problem: :impossible_reading(_) }
  expect read("t,1\n2026-03-01T06:00:00Z,28\n2026-03-01T06:01:00,28\n") fails Error {
    line: 3,
    problem: :mixed_times(_),
  }
}
