// The house's list of chores.
import server/backend { User }
import ../share/chore { Chore }
import ./access
import ./state { State }

pub data ListedChore { key id: Text, chore: Chore }

export query list(user: User, db: State) -> List<ListedChore> {
  _ = access.viewer(db, user)
  db.chores.all().map(row => ListedChore { id: row.key(), chore: row.value().chore })
}
