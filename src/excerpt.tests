fn summarize(chunks: [Str]) -> Text {
  var excerpt = Excerpt()
  for chunk in chunks { excerpt.add(chunk) }
  excerpt.summary()
}

expect summarize([]) == ""
expect summarize(["\nout of ", "memory\n"]) == "out of memory"

expect summarize(["Traceback\n", "  line 1\n".repeat(9000), "MemoryError\n"])
  == "Traceback ... MemoryError"

expect summarize(["x".repeat(9000)]) == "{"x".repeat(80)}..."
