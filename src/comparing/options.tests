// Command lines that are wrong, and so compare nothing.
import server/scenarios
import ./helpers { expect_misuse, with_albums }

test "standard input twice, or --output, compares nothing" with scenarios {
  with_albums(() => {
    expect_misuse(each("--compare -", "- --compare -"), "only one side can be standard input")
    expect_misuse("3.xmp --compare 4.xmp -o {each("-", "3.xmp")}", "can't be used with --compare")
  })
}

test "--compare given twice compares nothing, even with the same value" with scenarios {
  first = each("--compare 4.xmp", "--compare=4.xmp", "--compare -", "--compare 3.xmp")
  second = each("--compare 3.xmp", "--compare=3.xmp")
  with_albums(() => expect_misuse("3.xmp {first} {second}", "--compare was given twice"))
}

test "a wrong NAME, or --ignore without --compare, compares nothing" with scenarios {
  with_albums(() => {
    expect_misuse("3.xmp --compare 4.xmp --ignore ns1:plate", "ns1:plate")
    expect_misuse("3.xmp --ignore dc:title", "--ignore needs --compare")
  })
}
