// The house's list of chores.
import server/backend { User }
import ../share/chore { Chore }
import ./state { State }

pub data ListedChore { key id: Text, chore: Chore }

export query list(_user: User, db: State) -> List<ListedChore> {
  db.chores.all().map(row => ListedChore { id: row.key(), chore: row.value().chore })
}
