// Helpers that take a work's folder away from the studio.
import file_details
import io
import server/scenarios { HostProcess, write_file }
import /test/key_codes { esc }
import ../main { meanwhile, open, press }

// What may become of a work's folder while the studio is open.
pub type Mishap = nothing | renamed | removed | made_a_file | made_a_loop | read_only | closed

pub fn Mishap.befall(self, folder: Path) {
  match self {
    :nothing => {}
    :renamed => io.rename(folder, "moved")
    :removed => io.remove_tree(folder)
    :made_a_file => {
      io.remove_tree(folder)
      io.save(folder, "")
    }
    :made_a_loop => {
      io.remove_tree(folder)
      file_details.make_symlink(folder, folder)
    }
    :read_only => file_details.chmod(folder, 0o555)
    :closed => file_details.chmod(folder, 0o000)
  }
}

// Types "hi" into a new work, art/w.art, whose folder is then renamed.
pub fn open_and_lose_folder() -> HostProcess {
  write_file("art/readme", "")
  studio = open("art/w.art --width 10 --height 2")
  press(studio, "thi{esc}", "art/w.art *")
  meanwhile(() => io.rename("art", "moved"))
  studio
}
