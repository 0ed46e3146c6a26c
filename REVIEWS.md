# Reviews

The bugs below have been fixed. The owner has settled the questions: Restore keeps a fresh answer when only blanks were edited, removing a duplicate leaves a sample one, and the rest stay as they're described, with README.md giving each.

## 2027-01-09, at 859d1df

I read the rules, the workspace and the views, and drove the built page in Chromium, reading each ZIP with Python. These went right:
- Samples: ticking, unticking, 28 of them, a reload, Remove and Undo, and a second tab. Add answers with 40 inputs, at both window sizes, and applied twice.
- 2,100 drawn tests in seven layouts, most with spoiled counts or line breaks, against a brute-force model. The six that differed needed counts larger than the model tried.
- Byte order marks, Windows line endings, empty files, and typing limits while large tests are checked.
- A million values, a million digits, stars and paths of 200,000 vertices, and 2,000 small tests, each in under 10 seconds. Thirty tests of a million values took 18 seconds to add and 20 to export.

Unless it says otherwise, a case has the code `sum`, the layout `n / a[n]`, and the subtasks `n <= 2` and `n <= 4`. ` / ` is a line break.

### Bugs

**1. Restore the original exports an answer as confirmed after the solution has contradicted it.**
- Input: add ola, `2 / 1 2`, with no answer. In Add answers, apply `2 / 1 2` → `4`, from a solution that has a bug. Edit the input to `2 / 1 7`, and then back to `2 / 1 2`. Apply `2 / 1 2` → `3`, from the mended solution. Press Restore the original, and export.
- Right: 4 isn't confirmed, and the export dialog says so if it's exported. README.md says that Restore brings back the confirmation "unless a pair has disagreed since", and the latest pair gave 3 for this very input.
- Seen: sum1a.out is `4`. The sheet says "Confirmed by the solution", the report says "answer confirmed", and the export dialog counts no unconfirmed answer.
- The same happens if you edit only the input's blanks, correct the answer to 3 by hand, and apply the pair that agrees with 3 before you restore.

**2. A test that you moved goes back to its first subtask, unannounced, when a copy of it gets an answer.**
- Input: add jan, `1 / 5`, with no answer; ewa, `1 / 5`, with `5`; and ola, `3 / 1 2 3`, with `6`. Move ewa to subtask 2, and export: `1 / 5` is sum2a. In Add answers, apply sum2a.in with the output `5`, and export again.
- Right: `1 / 5` is still in subtask 2. README.md says that a test goes in the first subtask that it fits "unless you move it". The coach has only brought back an answer that agrees, which shouldn't change the points that an input decides.
- Seen: it's sum1a, from jan, and subtask 2 has only ola. Add answers says of ewa only that it agrees, and neither the export dialog nor the report mentions the move. No sheet shows it any more.
- The same happens if the moved test has no answer, and a copy with one is added later.

**3. A browser crash loses the latest changes to the task, while later tests survive.**
- Input: in a blank task, set the general limits to `n <= 100`, and add tests with n = 1, 2, 3 and 5. Some 8 seconds later, change the limit to `n <= 2`, and add one more test. Wait 10 seconds, kill the browser's processes, and open the page again.
- Right: the limit is `n <= 2`, and the tests with n = 3 and 5 are left out, since "your work stays in your browser".
- Seen, in both of two tries: the last test is there, but the limit is `n <= 100` again, and all five tests are sorted for export. Nothing says that a change was lost.

### For the owner to decide

I saw each of these. They look deliberate, but each can put something in a package that you wouldn't want.

- **Should a copy be able to replace an answer that you chose to keep?** ola is a sample with the statement's answer `1 2`, and jan is a copy with none. The solution gives `2 1`, and you leave ola unticked under Disagrees, which says that its answer "is kept". jan gets the solution's answer and takes ola's place, so sum0a.out is `2 1`. The export dialog does warn that a duplicate has a different answer.
- **Should Restore the original bring back the old answer when only blanks were edited?** A test comes with the wrong answer 4. You remove a stray space, replace the answer with the solution's 3, and restore the input. The 3 is gone once the toast's Undo lapses, and 4 is exported, as unconfirmed.
- **Should a bare `===` in a pasted answer begin a test?** The answer `.#. / ===`, a drawing, is exported as `.#.`, with no warning. If more lines follow, they become a test of their own. The page and README.md only give the marker as `=== name`.
- **Should a sample count as reaching a general limit?** With `n <= 5`, the page says "reached by sum0a", and doesn't warn, though no test that earns points has n above 3.
- **Should a ticked test that's waiting for approval keep its copy out of the subtasks?** With `t` cases of `n` and `a[n]`, tick `2 / 4 / 1 2 3 / 2 / 1 5`. It's left out, and `2 / 4 / 1 2 3 2 / 1 / 5`, which has the same words, is exported as sum1a.
- **Should moving any line break need approval?** With `u v w` edges, `3 2 / 1 2 / 2 3 1 5` goes out as `3 2 / 1 2 2 / 3 1 5`, with its answer. The export dialog names it.
- **Should `x <= n, y <= m` be refused?** It's read as one chain, which adds `x <= y` and `n <= m`, so a valid test is left out as breaking "y ≥ x".
- **Should `a.out.txt` and `out1.txt` be taken for inputs?** With the layout `n`, each is exported as a test with no answer.

## 2027-01-09, a second review, at be6b1dd

The code is as it was for the review above, whose findings I didn't try again. I looked at changes during an export, the language of layouts and limits, the repairs, and larger inputs, all in the built page in Chromium. These went right:
- Some 16,500 valid tests in over 600 drawn layouts, with nested repeats, words, graphs, and drawn limits on integers around 2^53, 2^63 and 10^30. Each was exported with the text and the subtask that a model in Python gave. Another 18,500 spoiled tests among them never stopped the page.
- Twenty-three large inputs, most with wrong counts, wrapped lines or odd spellings, each checked in under 4 seconds. A tree of a million vertices took 2 seconds, and a matrix of 5,000 by 5,000 took 20.
- A full disk, which gets a notice. Typing limits with a second tab open, pasting 200,000 lines into the answer's editor, limits in a statement's typography, and Polish letters and emoji in answers and titles.

The cases are written as above.

### Bugs

**1. After you cancel a download and change something, Download gives the package from before the change.**
- Input: let subtask 2 have no limits. Add ola, `2 / 1 2`, with `3`, and 20 tests of a million values up to 10^9, so that an export takes over 10 seconds. Press Export, Download, and then Cancel. Tick ola as a sample. Within those 10 seconds, press Export, whose dialog lists sum0a, and then Download.
- Right: the ZIP has ola as sum0a, as the dialog says. The ticket requires that a sample is "in group 0, and in no subtask", and README.md says that the page "won't export while it's behind".
- Seen: the button is already spinning, but is enabled. A few seconds after you press it, one ZIP arrives and the dialog closes, just as in a normal export. It has ola as sum1a, where it decides 40 points, and no sum0a. There's no warning, and no second ZIP follows.
- The same happens if you change the points from 40 and 60 to 30 and 70. The page shows the new ones, and config.yml has the old.

**2. One test with too large an exponent holds up the whole page for many minutes.**
- Input: the layout is `n k / a[n]`, and the general limits are `k <= 30` and `0 <= a < 2^k`. Add `1 3 / 5`. Then add a test with 200,000 values up to 10^9, whose first line is `200000 200000`, as when a student's generator prints n twice.
- Right: within seconds it's left out, as breaking "k ≤ 30". Catching such tests is what the page is for, and with k = 30 the same test takes 0.3 seconds.
- Seen: "Checking, with 1 test to go" was still there when I gave up, after more than 8 minutes. With 1,000 values it takes 18 seconds and with 2,000 it takes 39, so this would be about an hour. With 200,000 values and k = 10,000, it takes 30 seconds.
- Meanwhile Export is disabled, and the test is neither named nor listed, so you can't remove it. After a reload no test is shown at all. Deleting the second limit frees the page, but nothing suggests that.

### For the owner to decide

I saw each of these too.

- **Should removing a duplicate be able to turn a sample into a test that earns points?** ola is ticked and has no answer, and its copy jan has one, so jan is sum0a. All tests lists ola as a Duplicate, with no sign of its tick. Remove it there, as you would in clearing out duplicates, and the statement's sample is exported as sum1a. The toast says only "Removed ola."
- **Should the last subtask have to reach the general limits itself?** The general limit is `n <= 5`, subtask 1 is `sorted a`, and subtask 2 has no limits. With `5 / 1 2 3 4 5` and `2 / 2 1`, no limit is reported as unreached, though subtask 2's 60 points rest on n = 2.
- **Should `distinct a` cover a whole matrix?** With `n m / n lines: a[m]`, it's checked a row at a time, so `2 2 / 1 2 / 1 2` is exported. The guide says "twice in its list", and gives no way to ask for more.
- **Should a ragged matrix be offered a count that fits just one of its rows?** With that layout, `3 4 / 1 2 / 3 4 5 6 / 7 8 9` is offered "Correct 3 counts", which shows only m changing to 3. It's then exported as `3 3 / 1 2 3 / 4 5 6 / 7 8 9`, with the 3 in another row. The export dialog does say that line breaks were moved.
- **Should points be saved as they're typed, like the task's other fields?** Type 33 over 40, and reload without leaving the field. It's 40 again.
- **Should a dropped folder be opened?** The package unpacks into in/ and out/, but a folder that's dropped on the page or on Add answers is refused as not being UTF-8 text, which doesn't say what to do.
