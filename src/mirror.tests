import io
import system { any_path }
import server/scenarios { main_host, power_loss, read_file, run_command, write_file }
import ./scene { back_up, expect_trimmed, link, output, with_store }

// What a file may say of one row.
type Held = missing | one | two

fn line(key: Str, held: Held) -> Text {
  match held {
    :missing => ""
    :one => "{key} 1\n"
    :two => "{key} 2\n"
  }
}

test "whatever a copy holds, it ends up as exactly the table, or is refused and left alone"
    with scenarios {
  rows = line("a", each(Held.all)) + line("b", each(Held.all)) + line("c", each(Held.all))
  through = each(0..=3)
  with_store(() => {
    _ = output("run db", "put a 1\nput b 1\nput b 2\n")
    _ = output("decode db")
    tables: List<Text> = ["", "a 1\n", "a 1\nb 1\n", "a 1\nb 2\n"]

    had = "through {through}\n{rows}"
    write_file("copy", had)
    exit_code = run_command("mirror db copy").exit_code
    if rows == tables[through] {
      expect exit_code == 0 and read_file("copy") == "through 3\n{tables[3]}"
    } else {
      expect exit_code == 1 and read_file("copy") == had
    }
  })
}

test "a copy can't be put among the store's own files" with scenarios {
  name = each("log/0000000001", "log/20270109", "store/last_commit", "decoder/feed", "log/../log/7")
  with_store(() => {
    expect run_command("mirror db db/{name}").exit_code == 1 and read_file("db/{name}") is none
    expect output("mirror db db/copy") == "copied through 0\n"
    expect output("run db", "put a 1\n") == "committed 1\n"
  })
}

// Makes "copy" lead to `target`, which is below the working folder.
fn link_copy_to(target: Str) {
  main_host().run_function(() => io.make_folders("links"))
  match each(0..4) {
    0 => link(any_path(target), "copy")
    1 => link(any_path("/here/{target}"), "copy")
    2 => {
      link("links/next", "copy")
      link("last", "links/next")
      link(any_path("../{target}"), "links/last")
    }
    else => {
      link("..", "links/up")
      link(any_path("links/up/{target}"), "copy")
    }
  }
}

test "nor can it be put there through any chain of links" with scenarios {
  target = each(
    "db/log/20270109",
    "db/log/0000000000",
    "db/store/new",
    "db/decoder/feed.draft",
    "db/decoder/consumers/new",
  )
  with_store(() => {
    _ = output("run db", "put a 1\n")
    _ = output("decode db")
    link_copy_to(target)
    files = back_up()
    refused = run_command("mirror db copy")
    expect refused.exit_code == 1 and refused == run_command("mirror db {target}")
    expect back_up() == files and output("get db a") == "1\n"
  })
}

test "a link to anywhere else is followed, whether or not the copy is there yet" with scenarios {
  target = each("members", "db/members", "db/log.txt")
  with_store(() => {
    link_copy_to(target)
    for number in 1..=2 {
      _ = output("run db", "put a {number}\n")
      _ = output("decode db")
      expect output("mirror db copy") == "copied through {number}\n"
      expect read_file(target) == "through {number}\na {number}\n"
    }
  })
}

test "a copy or a store that's put in another store's log isn't taken for a segment"
    with scenarios {
  command = each("mirror other", "init")
  name = each("7", "20270109", "00000000001")
  with_store(() => {
    _ = output("init other")
    _ = output("run db", "put a 1\n")
    _ = output("{command} db/log/{name}")
    expect output("run db", "put b 2\n") == "committed 2\n"
    expect output("decode db") == "decoded through 2\n"
  })
}

test "with --ack, a copy that's saved is acknowledged, and one that's refused isn't"
    with scenarios {
  with_store(() => {
    expect run_command("mirror db copy --ack 9").exit_code == 2 and read_file("copy") is none
    expect output("mirror db copy --ack m") == "copied through 0\n"
    _ = output("run db", "put a 1\nmove a\n")
    _ = output("decode db")
    expect output("mirror db copy --ack m") == "copied through 1\n"
    expect output("consumers db") == "trimmed through 0\nm at 1\n"

    _ = output("run db", "put b 2\n")
    _ = output("decode db")
    write_file("copy", "through 1\na edited\n")
    expect run_command("mirror db copy --ack m").exit_code == 1
    expect output("consumers db") == "trimmed through 0\nm at 1\n"
  })
}

test "whatever fails, the ack is never ahead of the copy" with scenarios {
  with_store(() => {
    _ = output("mirror db copy --ack m")
    _ = output("run db", "put a 1\n")
    _ = output("decode db")
    finished = simulate(() => run_command("mirror db copy --ack m"))
    power_loss()

    is_acknowledged = output("consumers db").ends_with("m at 1\n")
    if finished.stdout != "" { expect is_acknowledged }
    if is_acknowledged { expect read_file("copy") == "through 1\na 1\n" }
  })
}

test "after a trim, a new copy is the same as without it, and an old one is refused"
    with scenarios {
  trimmed = each(1, 2, 4)
  with_store(() => {
    _ = output("mirror db empty")
    _ = output("run db", "put a 1\n")
    _ = output("decode db")
    _ = output("mirror db first")
    _ = output("run db", "put b 2\nmove a\nput a 3\nmove b\n")
    _ = output("decode db")
    _ = output("run db", "put undecoded 1\n")
    expect output("trim db {trimmed}") == "trimmed through {trimmed}\n"

    expect output("mirror db new --ack m") == "copied through 4\n"
    expect read_file("new") == "through 4\na 3\nb 2\n"

    expect_trimmed("mirror db empty", trimmed)
    expect read_file("empty") == "through 0\n"
    if trimmed == 1 {
      expect output("mirror db first") == "copied through 4\n"
        and read_file("first") == read_file("new")
    } else {
      expect_trimmed("mirror db first --ack m", trimmed)
      expect read_file("first") == "through 1\na 1\n"
    }

    expect output("consumers db") == "trimmed through {trimmed}\nm at 4\n"
  })
}
