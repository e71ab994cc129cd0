// A store's name is given to another store while a command is using it.
import io
import server/scenarios { becomes_true, main_host, run_command, start_command }
import ./pauses { at_each_file_operation }
import ./scene { back_up, churn, link, mark_at, output, restore, with_store }

with scenarios

type Switch = link | rename
type Other = unrelated | later_copy

// The store "current" has transactions 1 and 2 in its feed, and a third in its log, and "db" is its
// twin. The store "b" has more.
fn with_two_stores(switch: Switch, other: Other, scene: fn()) {
  with_store(() => {
    _ = output("run db", "put k 1\nput m 1\n")
    _ = output("decode db")
    _ = output("run db", "put k 2\n")
    earlier = back_up()
    _ = output("decode db")
    _ = output("run db", churn(0, 2))
    rename("db", if other is :later_copy { "b" } else { "unused" })
    if other is :unrelated {
      _ = output("init b --page-size 64 --segment-size 256")
      _ = output("run b", "put b 1\nput b 2\nput b 3\n")
      _ = output("decode b")
      _ = output("run b", churn(0, 2))
    }

    restore(earlier)
    rename("db", if switch is :link { "a" } else { "current" })
    if switch is :link { link("a", "current") }
    restore(earlier)
    scene()
  })
}

fn rename(from: Path, to: Path) { main_host().run_function(() => io.rename(from, to)) }

// Afterward, the first store is "a", and the other one is "current".
fn Switch.perform(self) {
  match self {
    :link => {
      link("b", "next")
      rename("next", "current")
    }
    :rename => {
      rename("current", "a")
      rename("b", "current")
    }
  }
}

test "a writer and a following decoder go on with the store that they began with" {
  switch = each(Switch.all)
  with_two_stores(switch, each(Other.all), () => {
    (rows, feed) = (output("scan b"), output("feed b"))
    writer = start_command("run current")
    follower = start_command("decode current --follow")
    writer.type_text("put k 3\n")
    expect becomes_true(1s, () => follower.stdout().ends_with("decoded through 4\n"))

    switch.perform()
    writer.type_text("put k 4\n")
    expect becomes_true(1s, () => writer.stdout() == "committed 4\ncommitted 5\n")
    expect output("scan current") == rows and output("scan a") == "k 4\nm 1\n"
    expect becomes_true(1s, () => follower.stdout().ends_with("decoded through 5\n"))
    expect output("feed current") == feed and output("feed a").lines().size == 5
  })
}

table Command | line: Str                         | most_operations: Int {
  run         | "run STORE"                       | 170
  get         | "get STORE k"                     | 70
  scan        | "scan STORE"                      | 70
  decode      | "decode STORE"                    | 130
  feed        | "feed STORE --after 1 --marks"    | 50
  snapshot    | "snapshot STORE --as-of 1"        | 70
  mirror      | "mirror STORE STORE/copy --ack m" | 140
  ack         | "ack STORE m 1 MARK"              | 90
  forget      | "forget STORE n"                  | 50
  consumers   | "consumers STORE"                 | 50
  trim        | "trim STORE 1"                    | 100
  status      | "status STORE"                    | 80
}

fn files_in(store: Str) -> Map<Text, List<u8>> {
  Map.of_pairs(main_host().edit_disk(disk => disk.files.filter_map((path, contents) => {
    (copy (try path.strip_prefix("{store}/")), contents)
  })))
}

// A later copy has the same id, so no checksum keeps its files out. And after a rename, no path
// that was resolved beforehand leads to the first store.
test "wherever a switch comes, a command does just what it would have, or stops and does nothing" {
  command = each(Command.all)
  with_two_stores(:rename, :later_copy, () => {
    for store in ["current", "db"] { _ = output("ack {store} n 2 {mark_at(2)}") }
    line = command.line.replace("MARK", mark_at(1))
    input = churn(0, 1)
    (first, other) = (files_in("current"), files_in("b"))

    (finished, was_reached) = at_each_file_operation(
      command.most_operations,
      () => run_command(line.replace("STORE", "current"), input: input),
      _ => {
        Switch.rename.perform()
        true
      },
      first_operation: 2,  // The one before it chooses the store.
    )

    if was_reached is none { return }

    expect files_in("current") == other
    if finished.exit_code == 3 {
      expect finished.stdout == "" and finished.stderr != "" and files_in("a") == first
    } else {
      expect finished == run_command(line.replace("STORE", "db"), input: input)
      expect finished.exit_code == 0 and files_in("a") == files_in("db")
    }
  })
}

test "a writer and a following decoder exit 3 if their store is removed to make way for another" {
  with_two_stores(:rename, each(Other.all), () => {
    other = files_in("b")
    writer = start_command("run current")
    follower = start_command("decode current --follow")
    writer.type_text("put k 3\n")
    expect becomes_true(1s, () => follower.stdout().ends_with("decoded through 4\n"))

    Switch.rename.perform()
    main_host().run_function(() => io.remove_tree("a"))
    writer.type_text("put k 4\n")
    expect writer.wait_for_exit(1s) == 3 and follower.wait_for_exit(1s) == 3
    expect writer.stdout() == "committed 4\n" and files_in("current") == other
  })
}

test "a store's folders may be links to other places in it" {
  with_store(() => {
    main_host().run_function(() => io.make_folders("db/disk"))
    rename("db/log", "db/disk/log")
    link("disk/log", "db/log")
    rename("db/store", "db/pages")
    link("pages", "db/store")
    rename("db/decoder", "db/disk/feed")
    link("/here/db/disk/feed", "db/decoder")

    _ = output("run db", churn(0, 4))
    expect output("decode db") == "decoded through 4\n"
    expect output("mirror db copy --ack m") == "copied through 4\n"
    expect output("trim db 4") == "trimmed through 4\n"
  })
}
