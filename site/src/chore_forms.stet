// The dialogs in which an organizer adds a chore, or edits or removes one.
import calls
import editing { Draft }
import time { Date }
import widgets/dialog
import ../../share/chore { Chore, Interval, Points, Title }
import ../../src/chores { ListedChore }
import ./layout { Field }
import ./removal { Removal }
import ./schedule_fields { ScheduleFields }

// Common chores, which fill in the form and give a new house a feel for the points.
data Idea { key title: Title, points: Points, every_days: Interval }

const ideas: List<Idea> = [
  Idea { title: "Wash the dishes", points: 2, every_days: 1 },
  Idea { title: "Take out the trash", points: 1, every_days: 3 },
  Idea { title: "Clean the bathroom", points: 6, every_days: 7 },
  Idea { title: "Vacuum", points: 4, every_days: 7 },
  Idea { title: "Mop the kitchen", points: 4, every_days: 14 },
  Idea { title: "Water the plants", points: 1, every_days: 5 },
  Idea { title: "Clear out the fridge", points: 5, every_days: 28 },
]

pub view NewChoreDialog(today: Date, listed: [ListedChore], on.close) {
  live unused = ideas.filter(idea => listed.all(item => item.chore.title != idea.title))
  var draft = Draft<Chore>.blank().preset((edit new) => new.due.set(today))

  fn fill_in(idea: Idea) {
    @draft.title.set(idea.title)
    @draft.points.set(idea.points)
    @draft.every_days.set(idea.every_days)
  }

  <dialog.Dialog aria-label="New chore" on.close={on.close()}>
    <form
      edits={edit @draft}
      key={1}
      on.submit={
        _ = await Server.chores.add(form)
        on.close()
      }
    >
      <h2>"New chore"</h2>
      <div class="row ideas">
        if not @unused.is_empty() { <small class="muted">"Ideas"</small> }
        for i, idea in @unused if i < 3 {
          <button type="button" class="small" on.click={fill_in(idea)}>{idea.title}</button>
        }
      </div>
      <ChoreFields draft={edit @draft} today={today}/>
      <footer>
        <button type="button" on.click={on.close()}>"Cancel"</button>
        <button class="primary">"Add chore"</button>
      </footer>
    </form>
  </dialog.Dialog>
}

pub view ChoreEditor(listed: ListedChore, today: Date, on.close) {
  live decision = calls.deciding_on(listed)
  var draft = Draft.of(listed.chore)
  var is_removing = false

  <Removal
    is_asking={edit @is_removing}
    record={:chore(@decision.seen)}
    draft={edit @draft}
    untouched={Draft.of(listed.chore)}
    question="Remove “{listed.chore.title}”?"
    detail="Everyone keeps the points that it has earned them."
  />
  <dialog.Dialog aria-label="Edit chore" on.close={on.close()}>
    <form
      edits={edit @draft}
      key={listed.id}
      on.submit={
        await Server.chores.change(listed.id, form)
        on.close()
      }
    >
      <h2>"Edit chore"</h2>
      <ChoreFields draft={edit @draft} today={today}/>
      <footer>
        <button type="button" class="ghost danger apart" on.click={@is_removing = true}>
          "Remove chore"
        </button>
        <button type="button" on.click={on.close()}>"Cancel"</button>
        <button class="primary">"Save"</button>
      </footer>
    </form>
  </dialog.Dialog>
}

view ChoreFields(edit draft: Draft<Chore>, today: Date) {
  <Field label="What needs doing" value={edit @draft.title} required autofocus/>
  <Field label="Note (optional)" value={edit @draft.note} placeholder="What counts as done?"/>
  <Field
    label="Effort points"
    type="number"
    value={edit @draft.points}
    hint="Try one for every 5 minutes."
    required
  />
  <ScheduleFields draft={edit @draft} today={today}/>
}
