import calls { Edit }
import server/scenarios
import ./helpers { add_chore, edit_chore, invited, moved_in, organizer }
import ./house
import ./main { play }

with scenarios

table Gap         | text: Str {
  space           | " "
  two_spaces      | "  "
  no_break        | "\u{a0}"
  tab             | "\t"
  around_a_joiner | " \u{2060} "
}

table Unseen         | text: Str {
  nothing            | ""
  zero_width_space   | "\u{200b}"
  soft_hyphen        | "\u{ad}"
  direction_mark     | "\u{200e}"
  variation_selector | "\u{fe0f}"
}

test "however a name is spaced, nothing takes it as new, though one that reads otherwise is" (
  gap: Gap,
  unseen: [Unseen; 3],
) {
  set_time_limit(2m)
  typed: Text = "{unseen[0].text}Mary{gap.text}A{unseen[1].text}nn{unseen[2].text}"
  play(() => {
    (ann, bo, cy) = (organizer(), moved_in("Bo"), invited("Cy"))
    _ = ann.send(Server.house.rename_me(Edit.of("Ann", typed)))
    add_chore(ann, typed, 2)
    add_chore(ann, "Bins", 2)
    for same in ["Mary Ann", "mary {unseen[0].text} ann"] {
      expect bo.send(Server.house.rename_me(Edit.of("Bo", same))) fails e
        and e.message.contains("has been used")
      expect cy.send(Server.house.move_in(same)) fails e and e.message.contains("has been used")
      expect add_chore(ann, same, 2) fails e and e.message.contains("on the list already")
      expect edit_chore(ann, "Bins", bins => { bins.title = same }) fails e
        and e.message.contains("on the list already")
    }

    cy.send(Server.house.move_in("Maryann"))
    add_chore(ann, "Máry Ann", 2)
  })
}
