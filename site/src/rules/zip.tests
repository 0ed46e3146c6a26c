import ./helpers { unzip }

test "what's written reads back" (contents: List<Text>) {
  members =
    List.filled_by(contents.size, i => Member { path: "żółw/{i}.in", contents: contents[i] })
  files = unzip(write(members) else panic("too large"))
  expect files == Map.of(members, member => (copy member.path, copy member.contents))
}

expect write(List.filled(65_536, Member { path: "a", contents: "" })) is none
