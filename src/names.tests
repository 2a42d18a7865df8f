test "a name is said as it's written" {
  expect say_name("total", each(Detail.all)) == "total"
  expect say_name("HTTPServer2", each(Detail.all)) == "HTTPServer2"
  expect say_name("größe", :full) == "größe"
}

test "every underscore is said at full detail" {
  expect say_name("_user_id", :full) == "underscore user underscore id"
  expect say_name("_", each(Detail.all)) == "underscore"
  expect say_name("__init__", each(Detail.all)) == "dunder init"
  expect say_name("____", :full) == "underscore underscore underscore underscore"
}

test "below full detail, only a single underscore between two other characters is silent" {
  detail = each(Detail.brief, :normal)
  expect say_name("_user_id", detail) == "underscore user id"
  expect say_name("a_b__c_", detail) == "a b underscore underscore c underscore"
  expect say_name("___a_b___", detail) == "dunder underscore a b underscore"
  expect say_name("a_·_1", detail) == "a character 183 1"
}

test "a name can't pass for an operator or a grouping word" {
  expect say_name("group", each(Detail.all)) == "word group"
  expect say_name("PLUS", :full) == "word PLUS"
  expect say_name("pLUS", :full) == "p LUS"
  expect say_name("most", :full) == "word most"
  expect say_name("x_plus_y", :full) == "x underscore word plus underscore y"
  expect say_name("xPlusY", :full) == "x word Plus Y"
  expect say_name("XMLEndGroup", :full) == "XML word End word Group"
  expect say_name("part1", :full) == "word part 1"
  expect say_name("word", :full) == "word word"
}

test "the reader's words are found where a name changes script" {
  expect say_name("αplusβ", :full) == "α word plus β"
  expect say_name("ユーザーin一覧", :full) == "ユーザー word in 一覧"
  expect say_name("end甲", :normal) == "word end 甲"
  expect say_name("inès", each(Detail.all)) == "inès"
}

test "punctuation or an invisible character in a name is said by its code" {
  expect say_name("a·plus·b", :full) == "a character 183 word plus character 183 b"
  expect say_name("pl\u{fe0f}us", :full) == "pl character 65039 us"
  expect say_name("\u{1160}", each(Detail.all)) == "character 4448"
  expect say_name("end‿if", :normal) == "word end character 8255 word if"
  expect say_name("हिंदी", each(Detail.all)) == "हिंदी"
}

test "below full detail, each of the reader's words in a name is marked too" {
  detail = each(Detail.brief, :normal)
  expect say_name("end_if", detail) == "word end word if"
  expect say_name("endIf", detail) == "word end word If"
  expect say_name("forEach", detail) == "word for Each"
  expect say_name("_not_found", detail) == "underscore word not found"
  expect say_name("size_in_bytes", detail) == "size word in bytes"
}

test "a name can't pass for a summary when its underscores are silent" {
  expect say_name("_2_statements_left_out", :normal) == "underscore 2 statements left out"
}

test "a number has no sign or bare point in it" {
  expect say_number("1_000") == "1000"
  expect say_number("0xFF") == "0xFF"
  expect say_number(".5") == "0.5"
  expect say_number("5.") == "5.0"
  expect say_number("1.e+3j") == "1.0e3j"
  expect say_number("1e-9") == "1e negative 9"
}
