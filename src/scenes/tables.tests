// Joining and leaving a table, the list of tables, and private tables.
import tasks
import server/scenarios { close, wait }
import ./clients { play_to_the_end, receive, send, sign_in, with_flags, with_server }

// The list of the tables with these numbers, where p1 sits alone at t1, and so on.
fn listing(numbers: [Int]) -> Text {
  "Tables with a free seat:\n{numbers.map(i => "  t{i}: p{i}\n").join("")}"
}

test "players meet at a table, which closes when the last one goes" with scenarios {
  with_server(() => {
    for name in ["ann", "bob"] { sign_in(name) }
    expect send("ann", "leave\n").starts_with("! You aren't at a table.")
    expect send("ann", "join den\n").starts_with("ann sits down. At the table: ann.\n")
    expect send("ann", "join attic\n").starts_with("! You're at a table already.")
    expect send("bob", "tables\n") == "Tables with a free seat:\n  den: ann\n"

    _ = send("bob", "join den\n")
    expect receive("ann") == "bob sits down. At the table: ann, bob.\n"
    close("ann")
    expect receive("bob") == "ann leaves the table.\n"
    expect send("bob", "leave\ntables\n").starts_with("bob leaves the table.\nNo table has")
  })
}

test "when seven players rush for a table, six get a seat" with scenarios {
  with_server(() => {
    replies = simulate(only: [], () => tasks.map_index(7, i => send("p{i}", "p{i}\njoin den\n")))
    expect replies.count(reply => reply.contains("sits down")) == 6
    expect replies.count(reply => reply.contains("! That table is full.")) == 1
  })
}

test "a table takes 20 arrivals in 10 seconds, and a busy one affects no other" with scenarios {
  with_server(() => {
    _ = send("ann", "ann\njoin den\n")
    names = ["bob", "cy", "di", "ed", "flo"]
    for name in names {
      heard = send(name, "{name}\n{"join den\nleave\n".repeat(3)}")
      expect heard.count("{name} sits down") == 3
    }

    heard = send("bob", "join den\nleave\n".repeat(5))
    expect heard.count("bob sits down") == 4 and heard.count("! Too many people") == 1
    expect send("bob", "join attic\n").starts_with("bob sits down.")
    expect send("ann", "bot\n").contains("ada-bot sits down.")

    wait(7s)
    expect send("cy", "join den\n").starts_with("! Too many people")
    wait(2s)
    expect send("cy", "join den\n").starts_with("cy sits down.")
  })
}

test "a stranger who keeps coming and going can't get a waiting player disconnected"
    with scenarios {
  with_server(() => {
    _ = send("ann", "ann\njoin den\n")
    sign_in("mal")

    // Ann's link is slower than mal's, so she reads none of this until it's over.
    for _ in 0..10 { _ = send("mal", "join den\nleave\n".repeat(300)) }
    expect not receive("ann").contains("You fell too far behind.")
    expect send("ann", "look\n") == "At the table: ann.\n"
  })
}

test "a table that's full or playing isn't listed" with scenarios {
  with_server(() => {
    _ = send("ann", "ann\njoin full\n{"bot\n".repeat(5)}")
    _ = send("bob", "bob\njoin playing\nbot\nstart\n")
    _ = send("cy", "cy\njoin open\nbot\n")
    expect send("cy", "tables\n") == "Tables with a free seat:\n  open: cy, ada-bot\n"
  })
}

test "a long list of tables is cut short" with scenarios {
  with_server(() => {
    for i in 10..33 { _ = send("p{i}", "p{i}\njoin t{i}\n") }
    expect send("p10", "tables\n").ends_with("  t29: p29\n  and 3 more\n")
  })
}

test "twenty tables are listed, in the order of their names" with scenarios {
  with_flags("--pause 0s", () => {
    for i in 1..=20 { _ = send("p{i}", "p{i}\njoin t{i}\n") }
    first = [1, 10, 11, 12, 13, 14, 15, 16, 17, 18, 19, 2, 20]
    expect send("p1", "tables\n") == listing(first + [3, 4, 5, 6, 7, 8, 9])

    _ = send("p21", "p21\njoin t21\n")
    expect send("p1", "tables\n") == listing(first + [21, 3, 4, 5, 6, 7, 8]) + "  and 1 more\n"
  })
}

test "a private table isn't listed, and only its word gets a seat" with scenarios {
  with_server(() => {
    for name in ["ann", "bob", "cy", "mal"] { sign_in(name) }
    expect send("ann", "join den Plum\n").starts_with("ann sits down.")
    expect send("mal", "tables\n").starts_with("No table has a free seat.")
    expect send("mal", "join den\njoin den pear\n".repeat(50))
      == "! That table is private.\n".repeat(100)
    expect receive("ann") == ""
    expect send("bob", "join den plum\n").starts_with("bob sits down. At the table: ann, bob.\n")

    _ = send("cy", "join pub\n")
    expect send("mal", "join pub plum\n") == "! That table isn't private.\n"
    expect send("mal", "tables\n") == "Tables with a free seat:\n  pub: cy\n"
  })
}

test "a table stays private while it's full or playing, and until it closes" with scenarios {
  with_server(() => {
    for name in ["bob", "mal"] { sign_in(name) }
    _ = send("ann", "ann\njoin den plum\n{"bot\n".repeat(5)}")
    expect send("mal", "join den\n") == "! That table is private.\n"
    expect send("bob", "join den plum\n") == "! That table is full.\n"

    _ = send("ann", "start\n")
    expect send("mal", "join den pear\n") == "! That table is private.\n"
    expect send("bob", "join den plum\n") == "! A game is going on at that table.\n"

    _ = play_to_the_end(["ann"])
    expect send("mal", "join den\n") == "! That table is private.\n"
    _ = send("ann", "leave\n")
    expect send("mal", "join den\n").starts_with("mal sits down.")
  })
}

test "of those who open a table at once with different words, only one sits at it" with scenarios {
  with_server(() => {
    words = ["plum", "pear", ""]
    replies = simulate(only: [], () => {
      tasks.map_index(3, i => send("p{i}", "p{i}\njoin den {words[i]}\n"))
    })

    expect replies.count(reply => reply.contains("sits down")) == 1
    expect replies.count(reply => reply.ends_with(" private.\n")) == 2
  })
}
