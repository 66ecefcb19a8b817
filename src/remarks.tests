fn input(typed: Str) -> Input { read(typed, Context { facing: :otto }) }

// What a line to Ida means.
fn act(typed: Str) -> Act {
  :remark(remark) = input(typed) else panic("it's a command")
  expect remark.listener == :ida
  remark.act
}

expect input("") == :command(:look)
expect input("?") == :command(:help)
expect input(" QUIT. ") == :command(:quit)
expect input("!!!") == :remark(Remark { listener: :otto, act: :mumble("") })

test "questions about the piano" {
  typed = each("Ida", "ask Aunt Ida", "Ida, how did he get it?", "ask ida about the piano")
  expect act(typed) == :ask_story
}

expect act("Ida, a purple wombat") == :mumble("purple")
