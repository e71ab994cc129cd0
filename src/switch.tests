// A store's name is given to another store while a command is using it.
import file_details
import io
import server/scenarios { becomes_true, main_host, start_command }
import ./scene { back_up, churn, output, restore, with_store }

with scenarios

type Switch = link | rename
type Other = unrelated | later_copy

// The store "current" has transactions 1 and 2 in its feed, and a third in its log. The store "b"
// has more.
fn with_two_stores(switch: Switch, other: Other, scene: fn()) {
  with_store(() => {
    _ = output("run db", "put k 1\nput m 1\n")
    _ = output("decode db")
    _ = output("run db", "put k 2\n")
    earlier = back_up()
    _ = output("decode db")
    _ = output("run db", churn(0, 2))
    rename("db", if other is :later_copy { "b" } else { "unused" })
    if other is :unrelated {
      _ = output("init b --page-size 64 --segment-size 256")
      _ = output("run b", "put b 1\nput b 2\nput b 3\n")
      _ = output("decode b")
      _ = output("run b", churn(0, 2))
    }

    restore(earlier)
    rename("db", if switch is :link { "a" } else { "current" })
    if switch is :link { link("a", "current") }
    scene()
  })
}

fn rename(from: Path, to: Path) { main_host().run_function(() => io.rename(from, to)) }

fn link(target: Path, name: Path) {
  main_host().run_function(() => file_details.make_symlink(target, name))
}

// Afterward, the first store is "a", and the other one is "current".
fn Switch.perform(self) {
  match self {
    :link => {
      link("b", "next")
      rename("next", "current")
    }
    :rename => {
      rename("current", "a")
      rename("b", "current")
    }
  }
}

test "a writer and a following decoder go on with the store that they began with" {
  switch = each(Switch.all)
  with_two_stores(switch, each(Other.all), () => {
    (rows, feed) = (output("scan b"), output("feed b"))
    writer = start_command("run current")
    follower = start_command("decode current --follow")
    writer.type_text("put k 3\n")
    expect becomes_true(1s, () => follower.stdout().ends_with("decoded through 4\n"))

    switch.perform()
    writer.type_text("put k 4\n")
    expect becomes_true(1s, () => writer.stdout() == "committed 4\ncommitted 5\n")
    expect output("scan current") == rows and output("scan a") == "k 4\nm 1\n"
    expect becomes_true(1s, () => follower.stdout().ends_with("decoded through 5\n"))
    expect output("feed current") == feed and output("feed a").lines().size == 5
  })
}
