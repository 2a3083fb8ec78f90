// Edits the school's levels. Nothing changes until the whole set is saved.
import icons { Icon }
import widgets/dialog
import ../desk
import ../rules/levels { Level, Levels, max_levels }
import ../rules/units { Score }

data Draft { key id: Int, name: Text = "", from: Score? = none }

fn drafts_of(levels: [Level]) -> List<Draft> {
  List.filled_by(levels.size, id => Draft { id, name: levels[id].name, from: levels[id].from })
}

pub view LevelsDialog(on.close) {
  var drafts = drafts_of(desk.levels.all)
  var problem = ""

  fn add() { @drafts.push(Draft { id: 1 + (@drafts.last()?.id else 0) }) }

  fn save() {
    levels = @drafts.filter_map(draft => Level { name: draft.name.trim(), from: try draft.from })
    if levels.size < @drafts.size {
      @problem = "Give each level its lowest score."
      return
    }

    checked = Levels(levels.sorted_by(level => level.from)) catch e {
      @problem = e.message
      return
    }

    desk.set_levels(checked)
    on.close()
  }

  <dialog.Dialog aria-label="Levels" on.close={on.close()}>
    <form on.submit={save()}>
      <h2>"Levels"</h2>
      <p class="muted">
        "Name each level and its lowest reported score, out of 100. These stay the same from term to term."
      </p>
      for at, draft in @drafts {
        <div class="level">
          <input aria-label="Name of level {at + 1}" value={edit @drafts[at].name}/>
          <input
            aria-label="Lowest score of level {at + 1}"
            inputmode="numeric"
            disabled={at == 0}
            value={edit @drafts[at].from}
          />
          <button
            type="button"
            class="ghost icon"
            aria-label="Remove level {at + 1}"
            disabled={at == 0 or @drafts.size <= 2}
            on.click={@drafts.retain(other => other.id != draft.id)}
          >
            <Icon name={icons.x}/>
          </button>
        </div>
      }
      if not @problem.is_empty() { <p class="alert danger" role="alert">{@problem}</p> }
      <footer>
        <button
          type="button"
          class="ghost add"
          disabled={@drafts.size >= max_levels}
          on.click={add()}
        >
          <Icon name={icons.plus}/>"Add a level"
        </button>
        <button type="button" on.click={on.close()}>"Cancel"</button>
        <button class="primary">"Save"</button>
      </footer>
    </form>
  </dialog.Dialog>
}
