# Reviews

## 2027-01-09, at 859d1df

I read the rules, the workspace and the views, and drove the built page in Chromium, reading each ZIP with Python. These went right:
- Samples: ticking, unticking, 28 of them, a reload, Remove and Undo, and a second tab. Add answers with 40 inputs, at both window sizes, and applied twice.
- 2,100 drawn tests in seven layouts, most with spoiled counts or line breaks, against a brute-force model. The six that differed needed counts larger than the model tried.
- Byte order marks, Windows line endings, empty files, and typing limits while large tests are checked.
- A million values, a million digits, stars and paths of 200,000 vertices, and 2,000 small tests, each in under 10 seconds. Thirty tests of a million values took 18 seconds to add and 20 to export.

Unless it says otherwise, a case has the code `sum`, the layout `n / a[n]`, and the subtasks `n <= 2` and `n <= 4`. ` / ` is a line break.

### Bugs

**1. Restore the original exports an answer as confirmed after the solution has contradicted it.**
- Input: add ola, `2 / 1 2`, with no answer. In Add answers, apply `2 / 1 2` → `4`, from a solution that has a bug. Edit the input to `2 / 1 7`, and then back to `2 / 1 2`. Apply `2 / 1 2` → `3`, from the mended solution. Press Restore the original, and export.
- Right: 4 isn't confirmed, and the export dialog says so if it's exported. README.md says that Restore brings back the confirmation "unless a pair has disagreed since", and the latest pair gave 3 for this very input.
- Seen: sum1a.out is `4`. The sheet says "Confirmed by the solution", the report says "answer confirmed", and the export dialog counts no unconfirmed answer.
- The same happens if you edit only the input's blanks, correct the answer to 3 by hand, and apply the pair that agrees with 3 before you restore.

**2. A test that you moved goes back to its first subtask, unannounced, when a copy of it gets an answer.**
- Input: add jan, `1 / 5`, with no answer; ewa, `1 / 5`, with `5`; and ola, `3 / 1 2 3`, with `6`. Move ewa to subtask 2, and export: `1 / 5` is sum2a. In Add answers, apply sum2a.in with the output `5`, and export again.
- Right: `1 / 5` is still in subtask 2. README.md says that a test goes in the first subtask that it fits "unless you move it". The coach has only brought back an answer that agrees, which shouldn't change the points that an input decides.
- Seen: it's sum1a, from jan, and subtask 2 has only ola. Add answers says of ewa only that it agrees, and neither the export dialog nor the report mentions the move. No sheet shows it any more.
- The same happens if the moved test has no answer, and a copy with one is added later.

**3. A browser crash loses the latest changes to the task, while later tests survive.**
- Input: in a blank task, set the general limits to `n <= 100`, and add tests with n = 1, 2, 3 and 5. Some 8 seconds later, change the limit to `n <= 2`, and add one more test. Wait 10 seconds, kill the browser's processes, and open the page again.
- Right: the limit is `n <= 2`, and the tests with n = 3 and 5 are left out, since "your work stays in your browser".
- Seen, in both of two tries: the last test is there, but the limit is `n <= 100` again, and all five tests are sorted for export. Nothing says that a change was lost.

### For the owner to decide

I saw each of these. They look deliberate, but each can put something in a package that you wouldn't want.

- **Should a copy be able to replace an answer that you chose to keep?** ola is a sample with the statement's answer `1 2`, and jan is a copy with none. The solution gives `2 1`, and you leave ola unticked under Disagrees, which says that its answer "is kept". jan gets the solution's answer and takes ola's place, so sum0a.out is `2 1`. The export dialog does warn that a duplicate has a different answer.
- **Should Restore the original bring back the old answer when only blanks were edited?** A test comes with the wrong answer 4. You remove a stray space, replace the answer with the solution's 3, and restore the input. The 3 is gone once the toast's Undo lapses, and 4 is exported, as unconfirmed.
- **Should a bare `===` in a pasted answer begin a test?** The answer `.#. / ===`, a drawing, is exported as `.#.`, with no warning. If more lines follow, they become a test of their own. The page and README.md only give the marker as `=== name`.
- **Should a sample count as reaching a general limit?** With `n <= 5`, the page says "reached by sum0a", and doesn't warn, though no test that earns points has n above 3.
- **Should a ticked test that's waiting for approval keep its copy out of the subtasks?** With `t` cases of `n` and `a[n]`, tick `2 / 4 / 1 2 3 / 2 / 1 5`. It's left out, and `2 / 4 / 1 2 3 2 / 1 / 5`, which has the same words, is exported as sum1a.
- **Should moving any line break need approval?** With `u v w` edges, `3 2 / 1 2 / 2 3 1 5` goes out as `3 2 / 1 2 2 / 3 1 5`, with its answer. The export dialog names it.
- **Should `x <= n, y <= m` be refused?** It's read as one chain, which adds `x <= y` and `n <= m`, so a valid test is left out as breaking "y ≥ x".
- **Should `a.out.txt` and `out1.txt` be taken for inputs?** With the layout `n`, each is exported as a test with no answer.
