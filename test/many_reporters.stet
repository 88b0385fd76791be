// Has 20 reporters shrink their texts at the same time, each to its own example.
import tasks
import ./support/built_server { kill, start_server }
import ./support/reporting { expect_shrinks }

fn main() {
  server = start_server()
  _ = tasks.map_index(20, i => {
    filler = "f({i}, [x]) y\n".repeat(500)
    expect_shrinks("reporter {i}", concat([filler, "g(BUG{i}_)\n", filler]), "BUG{i}_")
  })

  kill(server)
}
