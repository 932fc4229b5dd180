// The work that scenes log, and their corrections to it.
import calls { Edit, Seen }
import server/scenarios { TestClient }
import ../../share/tags { Tag, TagRange }
import ../../share/units { Liters, Millimeters }
import ../../share/work { Load, Note, Reading, Report, Run, Work }
import ../log
import ../logging

pub fn fill(truck_id: Text, liters: Liters) -> Work { :fill(Load { truck_id, liters }) }
pub fn dump(truck_id: Text, liters: Liters) -> Work { :dump(Load { truck_id, liters }) }
pub fn rain(park_id: Text?, depth: Millimeters) -> Work { :rain(Reading { park_id, depth }) }

pub fn run(truck_id: Text, first: Tag, last: Tag, liters_each: Liters) -> Work {
  :run(Run { truck_id, tags: TagRange { first, last }, liters_each })
}

pub fn correct(user: TestClient, number: Int, work: Work, moved_by: Duration = 0s) {
  seen = user.send(Server.log.history(number)).entry.says.report
  _ = user.send(Server.logging.correct(number, Edit.of(seen, Report {
    at: seen.at + moved_by,
    work,
  })))
}

pub fn set_struck(user: TestClient, number: Int, is_struck: Bool, reason: Note = "") {
  seen = Seen.of(user.send(Server.log.history(number)).revision)
  user.send(Server.logging.set_struck(seen, is_struck, reason))
}
