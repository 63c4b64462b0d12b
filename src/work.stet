// Getting through the stages: the animator marks each one done, and the client approves it.
import calls { Seen }
import server/backend { Tx, User }
import ../share/stages { Stage }
import ../share/writing { Link, Note }
import ./access
import ./access { Folder, Version }
import ./commission { Delivery }
import ./state { State }

export mutation finish(
  user: User,
  edit db: State,
  edit tx: Tx,
  seen: Seen<Version>,
  link: Link?,
  note: Note,
) {
  var folder = access.open_as_seen(db, user, seen, :finish)
  stage = stage_of(folder)
  folder.commission.deliveries.push(Delivery { link, at: tx.now })
  folder.save(edit db, edit tx, :finished(stage, link), note)
}

// For a stage that was marked done by mistake, or that the animator wants to touch up for free.
export mutation unfinish(user: User, edit db: State, edit tx: Tx, seen: Seen<Version>) {
  var folder = access.open_as_seen(db, user, seen, :unfinish)
  stage = stage_of(folder)
  folder.commission.deliveries.truncate(folder.commission.approved)
  folder.save(edit db, edit tx, :unfinished(stage))
}

export mutation approve(user: User, edit db: State, edit tx: Tx, seen: Seen<Version>) {
  var folder = access.open_as_seen(db, user, seen, :approve)
  stage = stage_of(folder)
  folder.commission.approved += 1
  folder.save(edit db, edit tx, :approved(stage))
}

fn stage_of(folder: Folder) -> Stage {
  folder.commission.stage() else panic("these actions are refused once the loop is complete")
}
