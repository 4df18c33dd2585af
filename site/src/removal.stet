// Removing the record that a form is editing.
import calls { Seen }
import ../../src/away { ListedTrip }
import ../../src/chores { ListedChore }
import ./questions { Confirmation }

// The call is made here, and not in a handler that the form passes in. Otherwise a page that's
// reloaded meanwhile couldn't ask the server how it went, and would warn of a change that was
// saved.
pub type Removable = chore(Seen<ListedChore>) | trip(Seen<ListedTrip>)

// Asks whenever `is_asking` is set, and then removes the record. `untouched` is the form's draft
// with nothing typed in it.
pub view Removal<D: Copy + Owned>(
  edit is_asking: Bool,
  record: Removable,
  edit draft: D,
  untouched: D,
  question: Str,
  detail: Str,
) {
  action remove() {
    skip if running

    // The form goes with its record, and the page would report what's been typed in it as lost. So
    // that's cleared first, and put back if the record stays.
    typed = copy @draft
    @draft = untouched
    {
      match record {
        :chore(seen) => await Server.chores.remove(seen)
        :trip(seen) => await Server.away.remove(seen)
      }
    } catch refusal {
      @draft = typed
      fail refusal
    }
  }

  <Confirmation
    is_asking={edit @is_asking}
    question={question}
    detail={detail}
    accept="Remove"
    on.accept={remove()}
  />
}
