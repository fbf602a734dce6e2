// The folder that the watcher publishes in. Each file is replaced whole, so no reader sees a part.
import io
import json
import ./board { Board }

pub type OutFolder { path: Path }

pub fn OutFolder.open(path: Path) -> OutFolder {
  io.make_folders(path)
  OutFolder { path }
}

pub fn OutFolder.publish(self, board: Board, worked: Str) {
  io.save("{@path}/worked.txt", worked)
  io.save("{@path}/score.json", json.pretty(json.encode(board)) + "\n")
  io.save("{@path}/score.txt", board.to_text())
}
