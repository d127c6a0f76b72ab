// Wraps the terminal so that a signal can end the view even while the terminal takes no output, as
// a frozen window or link doesn't. Otherwise unsaved changes couldn't be kept in time.
import io
import screen_io { ScreenIo }

pub data StoppableScreen {}

pub StoppableScreen is ScreenIo {
  forward size, palette, is_full_screen, hold, release, read, wait_for_resize, suspend

  // The usual `draw` waits forever to finish a frame that it has begun.
  fn draw(self, text: Str) -> ScreenIo.draw {
    io.write_stdout(text) catch e {
      // Any other failure means that the terminal is gone, and then its input ends the view.
      if e.reason is :canceled { return :canceled }
    }

    :done
  }

  // The usual `write` blocks the whole program. It's only used to put the terminal's modes back,
  // which `terminal.full_screen` does as well.
  fn write(self, _text: Str) {}
}
