fn arguments_of(text: Str) -> List<Str> { (parse_call(text) else panic("not a call")).arguments }
fn outcome_of(text: Str) -> Outcome { (parse_call(text) else panic("not a call")).outcome }

test "commas and brackets inside an argument don't split it" {
  expect arguments_of(`pipe2([3, 4], 0) = 0`) == ["[3, 4]", "0"]
  expect arguments_of(`write(1, "a, \") = 7\\", 9) = 9`) == ["1", `"a, \") = 7\\"`, "9"]
  expect arguments_of(`dup2(7</a,b) = \"[->(deleted), 1) = 1`) == [`7</a,b) = \"[->(deleted)`, "1"]
  expect arguments_of(`dup2(5<UNIX:[1->2,"a>)"]>, 1) = 1`) == [`5<UNIX:[1->2,"a>)"]>`, "1"]
  expect arguments_of(`memfd_create("m", 21<<MFD_HUGE_SHIFT) = 3`) == [`"m"`, "21<<MFD_HUGE_SHIFT"]
  expect arguments_of("fork() = 7").is_empty()
}

test "each kind of result" {
  expect outcome_of("close(3)      = 0 <0.000012>") == :returned("0 <0.000012>")
  expect outcome_of("close(3) = -1 EBADF (Bad file descriptor)") == :failed("EBADF")
  expect outcome_of("read(3, 0x7f, 1) = ? ERESTARTSYS (To be restarted)") == :interrupted
  expect outcome_of("read(3, 0x7f, 1) = -1 EINTR (Interrupted system call)") == :interrupted
  expect outcome_of("read(3,  <unfinished ...>) = ?") == :never_returned
  expect outcome_of(each("read(3, ", "close(3)", "close(3) = ", "close(3) = -1", `read(3, "a\`))
    == :missing
}

test "a handle may have a label" {
  expect handle("3") == PrintedHandle { number: 3, label: none }
  expect handle("3 <0.000012>") == PrintedHandle { number: 3, label: none }
  expect handle("3<pipe:[61]> <0.000012>") == PrintedHandle { number: 3, label: "pipe:[61]" }
  expect handle("3</dev/null<char 1:3>>")
    == PrintedHandle { number: 3, label: "/dev/null<char 1:3>" }
  expect handle("3<TCP:[a:1->b:2]>") == PrintedHandle { number: 3, label: "TCP:[a:1->b:2]" }
  expect handle("3<\u{feff}>") == PrintedHandle { number: 3, label: "\u{feff}" }
  expect handle(each("-1", "AT_FDCWD", "", "2147483648", "99999999999999999999")) is none
}

test "fields, flags and strings" {
  expect field(`{fd=3<a,b>, fdx=4, events=POLLIN}`, "events") == "POLLIN"
  expect field("NULL", "fd") is none
  expect has_flag("CLONE_VM|CLONE_FILES", "CLONE_FILES") and not has_flag("CLONE_FS", "CLONE_F")
  expect unquoted(`"a\"b"...`) == `a\"b` and unquoted("0x7f00") is none
}

test "no text makes the parser panic" (text: Text) {
  if parse_call("f({text}") is some(call) {
    for argument in call.arguments { _ = (handle(argument), items(argument), unquoted(argument)) }
  }

  _ = handle("3<{text}")
}
