// The whole program against a plain model, with the decoder run and the power cut at any point.
import json
import server/scenarios { power_loss, read_file, run_command }
import ./scene { output, with_store }
import ./workload { Member, Model, Step }

// A transaction is its steps and then its ending. One that's abandoned has no ending at all.
type Ending = commit | rollback | abandon
type Work = List<Step> where it.size <= 6
type Action = transact(Work, Ending) | decode | mirror | cut_power
type Actions = List<Action> where it.size <= 12

fn statement(step: Step) -> Text? {
  match step {
    :put(member, length, is_marked) => "put {member.key} {workload.value_of(length, is_marked)}\n"
    :delete(member) => "delete {member.key}\n"
    :relocate(member) => "move {member.key}\n"
    :tidy => "tidy\n"
    :spill | :commit | :rollback => none
  }
}

fn sorted_keys() -> List<Text> { Member.all.map(member => "{member.key}").sorted() }

fn quoted(value: Text?) -> Text {
  if value is some(text) { json.quote(text) } else { "null" }
}

// The feed's line for the model's open transaction, which is empty if no row differs.
fn feed_line(model: Model, number: Int) -> Text {
  var events = List<Text>()
  for key in sorted_keys() {
    before: Text? = model.committed.get(key)
    after: Text? = model.working.get(key)
    if before == after { continue }
    op = if before is none { "insert" } else if after is none { "delete" } else { "update" }
    events.push(
      "\{\"op\":\"{op}\",\"key\":\"{key}\",\"before\":{quoted(before)},\"after\":{quoted(after)}}"
    )
  }

  if events.is_empty() {
    ""
  } else {
    "\{\"transaction\":{number},\"changes\":[{events.join(",")}]}\n"
  }
}

test "the table, the feed and the plain copy agree with a model" (actions: Actions) with scenarios {
  with_store(() => {
    var model = Model {}, commits = 0, feed = ""
    for action in actions + [:decode, :mirror] {
      match action {
        :transact(work, ending) => {
          var script = "begin\n"
          for step in work {
            script.add(statement(step) else continue)
            model.take_step(step)
          }

          match ending {
            :commit => {
              commits += 1
              expect output("run db", script + "commit\n") == "committed {commits}\n"
              feed.add(feed_line(model, commits))
            }
            :rollback => expect output("run db", script + "rollback\n") == "rolled back\n"
            :abandon => expect run_command("run db", input: script).exit_code == 1
          }

          model.take_step(if ending is :commit { :commit } else { :rollback })
        }
        :decode => {
          expect output("decode db") == "decoded through {commits}\n"
          expect output("feed db") == feed
        }
        :mirror => _ = output("mirror db copy")
        :cut_power => power_loss()
      }
    }

    rows = sorted_keys().filter_map(key => "{key} {try model.committed.get(key)}\n").join("")
    expect output("scan db") == rows
    expect read_file("copy")?.cut('\n').1 == rows
  })
}
