// The state of the interface, and what the user can do to it.
import ./compass { Direction }
import ./sketch { Sketch }

pub type App { pub readonly sketch: Sketch, pub readonly pen: Size = 0 }

pub fn App.new() -> App { App { sketch: Sketch.new() } }

pub fn App.steer(edit self, direction: Direction) { @pen = @sketch.steer(@pen, direction) }
