import ./panels/toolbar { commands }

test "held keys add up, and each steers until it's let go" {
  var keyboard = Keyboard()
  (left, down) =
    (KeyEvent { key: "ArrowLeft", code: "ArrowLeft" }, KeyEvent { key: "s", code: "KeyS" })
  for event in [left, down, KeyEvent { ..down, repeat: true }] {
    expect keyboard.press(event, commands) is none
  }

  expect keyboard.heading() == vec2(-1, 1)
  keyboard.release(left)
  expect keyboard.heading() == vec2(0, 1)
}

test "each command is given once, however long its key is held" (repeats: u8) {
  for command in commands {
    var keyboard = Keyboard()
    event = KeyEvent { key: command.keys }
    expect keyboard.press(event, commands) == command.id
    for _ in 0..repeats {
      expect keyboard.press(KeyEvent { ..event, repeat: true }, commands) is none
    }

    keyboard.release(event)
    expect keyboard.press(event, commands) == command.id
  }
}

test "on a French keyboard, Z looks closely and doesn't also swim up" {
  var keyboard = Keyboard()
  expect keyboard.press(KeyEvent { key: "z", code: "KeyW" }, commands) == :close_up
  expect keyboard.heading() == Vec2.zero()
}

test "a command's key never steers, wherever a layout puts it" {
  for command in commands {
    for place in "ABCDEFGHIJKLMNOPQRSTUVWXYZ".chars {
      var keyboard = Keyboard()
      for repeat in [false, true] {
        _ = keyboard.press(KeyEvent { key: command.keys, code: "Key{place}", repeat }, commands)
        expect keyboard.heading() == Vec2.zero()
      }
    }
  }
}
