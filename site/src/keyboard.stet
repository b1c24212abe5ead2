// What the keys do. Each gives a command, or else steers the diver while it's held.
import shading { Vec2, vec2 }
import widgets/shortcuts { Command, Listener }

pub type Keyboard { listener: Listener = Listener(), held: Set<Text> = Set() }

pub fn Keyboard.new() -> Keyboard { Keyboard {} }

// Returns the command that the key gives, if any. A key that's held down gives it only once.
pub fn Keyboard.press<T: Copy>(edit self, event: KeyEvent, commands: [Command<T>]) -> T? {
  if @listener.press(event, commands) is some(chosen) {
    return if event.repeat { none } else { chosen }
  }

  if not (event.ctrl or event.meta or event.alt) { _ = @held.add(event.code) }
  none
}

pub fn Keyboard.release(edit self, event: KeyEvent) { _ = @held.swap_remove(event.code) }

pub fn Keyboard.heading(self) -> Vec2 {
  var heading = Vec2.zero()
  for code in @held { heading += heading_of(code) else Vec2.zero() }
  heading
}

// These are physical keys, so they keep their places on any layout.
table heading_of(code: Str) -> Vec2? {
  "ArrowLeft" or "KeyA"  => vec2(-1, 0)
  "ArrowRight" or "KeyD" => vec2(1, 0)
  "ArrowUp" or "KeyW"    => vec2(0, -1)
  "ArrowDown" or "KeyS"  => vec2(0, 1)
  else                   => none
}
