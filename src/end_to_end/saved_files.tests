// Opening a store whose files are written out here byte for byte, as earlier versions left them.
import io
import server/scenarios { write_file }
import ./harness { expect_store_shut, expect_transcript, spoil, with_machine }

const copies_line = `bcb9a373 {"names":["east","west","north"]}`
const basic_line = `0937f99d {"stamp":{"id":{"origin":0,"number":1},"time":1},"session":"ops","needs":{"counts":[]},"writes":{"plan":{"text":"basic"}}}`
const gold_line = `db888d91 {"stamp":{"id":{"origin":0,"number":2},"time":102},"session":"ops","needs":{"counts":[1]},"writes":{"plan":{"text":"gold"}}}`

fn write_lines(file: Str, lines: [Str]) { write_file("db/{file}", lines.join("\n") + "\n") }

// Runs a test on a store in which ops has set basic and then gold, which only east has.
fn with_saved_store(scene: fn()) {
  with_machine(() => {
    write_lines("copies", [copies_line])
    write_lines("copy-east.log", [basic_line, gold_line])
    write_lines("copy-west.log", [basic_line])
    write_lines("copy-north.log", [basic_line])
    write_lines("sessions.log", [
      `cc48ddc1 {"session":"ops","token":{"counts":[1]}}`,
      `ae6a54f8 {"session":"ops","token":{"counts":[2]}}`,
    ])

    scene()
  })
}

test "a store that's marked as being mended is mended, though nothing else shows the need"
    with scenarios {
  with_saved_store(() => {
    for mark in ["mending", "unfinished"] { write_file("db/{mark}", "") }
    expect_transcript("""
         102ms  every copy is brought up to date, and has east:2
      > bob only west wait 0ms: get plan
         103ms  bob has seen nothing
         103ms  west has caught up with bob, and serves it
         103ms  plan is "gold", from east:2
         103ms  bob's token is now east:2
      """)

    expect not io.exists("db/mending") and not io.exists("db/unfinished")
    expect not io.exists("db/forgotten")
  })
}

test "a store is mended if a copy lacks a commit that a session may have forgotten" with scenarios {
  with_saved_store(() => {
    write_lines("forgotten", [`849e338f {"seen":{"counts":[2]}}`])
    expect_transcript("""
         102ms  every copy is brought up to date, and has east:2
      > ann only west wait 0ms: get plan
         103ms  ann has seen nothing
         103ms  west has caught up with ann, and serves it
         103ms  plan is "gold", from east:2
         103ms  ann's token is now east:2
      """)
  })
}

test "a bad first line shuts the store, though the other copies have its commit" with scenarios {
  with_saved_store(() => {
    spoil("copy-east.log", "basic", "bxsic")
    expect expect_store_shut() == "neverold: \"db/copy-east.log\" is damaged at line 1\n"
  })
}

test "a list of copies that's cut short shuts the store" with scenarios {
  with_saved_store(() => {
    write_file("db/copies", copies_line.trim_suffix("]}"))
    expect expect_store_shut() == "neverold: \"copies\" is damaged at line 1\n"
  })
}
