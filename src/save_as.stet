// The file that `--save-as` names, which gets each new best layout too.
import io
import system

// `name` is as the user wrote it.
pub data SaveAs { name: Text, path: Path }

pub data CannotSave { name: Text, reason: Text }

pub CannotSave is Shown {
  fn text(self) -> LogLine { system.unquoted_line("can't save as {@name}: {@reason}") }
}

fn SaveAs.cannot_save(self, reason: Str) -> CannotSave { CannotSave { name: @name, reason } }

// Until the first layout, anything that has the name is someone else's, so it's left alone.
pub fn SaveAs.save(self, layout: [u8], is_first: Bool) {
  {
    if is_first { return io.save_new(@path, layout) }

    // A save would follow the link, and overwrite some other file.
    if io.stat_no_follow(@path)?.kind is some(:link) { fail io.error(@path, :link) }
    io.save(@path, layout)
  } catch e {
    fail @cannot_save("{e.reason}")
  }
}
