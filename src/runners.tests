import ./fixtures { refusal_of }

fn list_refusal(text: Str) -> Text { refusal_of(() => parse(text)) }

test "columns are found by name, and others are ignored" {
  expect parse("Name, Fade ,Finish,Bib\r\n\"Doe, Ann\",25, 3:00 ,A1\r\nBo,,4:00:01,7\r\n") == [
    Runner { bib: "A1", finish: FinishTime { seconds: 10_800 }, fade: 25 },
    Runner { bib: "7", finish: FinishTime { seconds: 14_401 }, fade: 10 },
  ]
}

test "two columns that are ignored may have the same heading" {
  again = each("Phone", " phone")
  expect parse("bib,Phone,finish,{again}\n1,555-0100,3:00,555-0199\n")
    == [Runner { bib: "1", finish: FinishTime { seconds: 10_800 }, fade: 10 }]
}

test "a column that's read can't be there twice" {
  again = each("bib", " Finish", "FADE")
  expect list_refusal("bib,finish,fade,x,x,{again}\n1,3:00,5,,,5\n")
    == "two columns have the same name, on line 1"
}

expect parse("bib,finish\n1,3:00\n")[0].fade == 10

test "a mistake is reported with its line" {
  expect list_refusal(each("", "bib,finish\n")) == "there are no runners"
  expect list_refusal("bib,finish\nA,3:00\nA,4:00\n") == "bib: A is listed twice, on line 3"
  expect list_refusal("bib,finish\n1,soon\n")
    == "finish: must be a finish time such as 3:45 or 3:45:30. "
      + "From 13:00 up, write hours, minutes and seconds, as in 0:35:30 or 13:00:00, on line 2"
  expect list_refusal("bib,finish,fade\n1,3:00,100\n") == "fade: must be 0 to 99, on line 2"
  expect list_refusal("bib,finish\n,3:00\n") == "bib: can't be blank, on line 2"
  expect list_refusal("\u{feff}\n\"a\nb\",bib,finish,\"a\nb\"\n,,3:00,\n")
    == "bib: can't be blank, on line 5"
}
