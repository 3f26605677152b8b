# Reviews

## 2027-01-09, at 1e822f5

I read the rules and the page, ran about 370 handwritten sentences through the rules, and repeated those below on the page. In Chromium I tried typing in either copy, Thai text, splits and joins, set times, undo, two tabs, 300 rows and printing. I saw no lost work and no broken proved rule. About 170,000 jumbled sentences gave no panic and all mirrored back, and on 385 of them Chromium gave the same mirrors as a native build. I didn't try full storage or another browser.

Each sentence is typed in the left column, under a mirrored row "Palm her left foot for 10 seconds." The page asks nothing, and shows no "time not read", for any of the bugs.

### Bugs, worst first

1. **A circle on the client's belly is reversed.** The ticket and README.md say that it never is, so each of these should keep "clockwise". The right copy of each says "counterclockwise".
   - "Stack your hands, place them on their abdomen and circle clockwise for 1 minute."
   - "Keep your belly movements clockwise."
   - "Begin your abdomen routine with slow clockwise circles."

2. **A direction makes time vanish or change sides, and one-sided work is then called even.** "Clockwise" only says how the work is done. With "slowly" in its place, the first three are timed rightly.

   | Sentence | Right answer | The page | With **Left only** |
   |-|-|-|-|
   | Take her left ankle and rotate clockwise for 20 seconds. | 0:20 left foot | 0:20 not counted | "Both sides are even" |
   | Rub her back clockwise on the left side for 20 seconds. | 0:20 left side of the back | 0:20 back, both sides | "Both sides are even" |
   | Place your left hand on her belly and circle clockwise for 1 minute. | 1:00 belly | 1:00 not counted | |
   | Rotate her left ankle clockwise for 20 seconds, then counterclockwise for 20 seconds. | 0:40 left foot | 0:20, and 0:20 not counted | |
   | Rotate her ankle clockwise on the right for 20 seconds. | 0:20 right foot | 0:20 left foot | |

3. **Time goes to a side or a part that isn't worked.** README.md says that time lands on the side that's named for it.

   | Sentence | Right answer | The page |
   |-|-|-|
   | Press the sole on her right foot for 30 seconds. | 0:30 right foot | 0:15 on each foot, and with **Left only**, "Both sides are even" |
   | Press her right calf, then her left, for 30 seconds each. | 0:30 on each calf | 0:30 left calf, and nothing on the right |
   | Press the calf on her right leg for 30 seconds. | 0:30 right calf | 0:10 each on the left calf, right thigh and right calf |
   | Press her calf for 30 seconds on each leg. | 0:30 on each calf | 0:20 left calf, 0:10 right calf, and 0:10 on each thigh |

4. **A limb's circle isn't reversed, though the sentence isn't about her belly.** The ticket says that the copies turn opposite ways unless it is, and that lying on it doesn't count. The right copy of each of these should say "counterclockwise", and says "clockwise". The last three also give half their time to the belly, which should get none.
   - "On her stomach, gently rotate her left ankle clockwise for 10 seconds." It's README.md's own example, with "gently". So is "On her stomach, rotate the left ankle clockwise for 10 seconds.", with "the".
   - "With the client lying on the mat on her stomach, rotate her left ankle clockwise for 10 seconds."
   - "Flip her onto her stomach and rotate her left ankle clockwise for 10 seconds."
   - "Knead the belly of the muscle on her left calf clockwise for 20 seconds."

5. **A time is read as the wrong length.** README.md says that the page never guesses a time. Each of these should get the length below, or else be marked "time not read".

   | Sentence | Right answer | The page |
   |-|-|-|
   | Press her left calf at SP6 - 30 seconds. | 0:30 | 0:06 |
   | Left calf, round 2 - 45 seconds | 0:45 | 0:02 |
   | Left calf x3 - 30 seconds | 1:30, or 0:30 in all | 0:03 |
   | Press her left calf for 30 seconds, or 1 minute if it is tight. | 0:30, the shorter end | 1:30 |
   | Press her left calf for 30 seconds instead of 20 seconds. | 0:30 | 0:50 |
   | Press her left calf lightly if she is in her 70s. | no time | 1:10 |
   | Three times, press her left calf for 10 seconds. | 0:30 | 0:10 |

6. **The student's knee is credited to the client.** "Press her left thigh for 20 seconds, kneeling on one knee." should give 0:20 to the left thigh, since SPEC.md credits only the client's body. It gives 0:10 to the thigh and 0:10 to her left knee.

7. **A printed handout ends in blank sheets.** Open the example, press **Handout**, and print from Chromium on Letter paper. It fits on one sheet, and comes out as three, of which two are blank. A script of 100 short rows comes out as 12 sheets. I printed to PDF.

### For the owner to decide

These follow a rule or a limit that's written down, or are wordings that nothing promises to read. Each could still hurt.

- **Should a belly circle keep its sides too?** "Circle her belly clockwise, up the right side and down the left side, for 1 minute." becomes "…clockwise, up the left side and down the right side…". The word is kept, but the path now runs counterclockwise, and a student may follow the path.
- **The belly is circled the wrong way** in the mirror of "Circle clockwise." after a belly row, and of "her tummy", "her abdominals" and "your clients' bellies". So it is in "On her abdomen, bend her knees and circle clockwise.", which is taken to say how she lies. **Words** can't overrule any of them.
- **A limb turns the same way on both sides** in "Kneel at her waist and rotate her left wrist clockwise.", "Lie her on her stomach and rotate her left ankle clockwise." and "Rotate her left ankle CW."
- **"Right" meaning correct is swapped without a question,** though SPEC.md says never. The mirrors read "In the left hands, this stretch is safe.", "Use the left finger for the job." and "Keep the pressure on the left side of comfortable."
- **Should one-sided time that's "not counted" stop the page from saying "even"?** It doesn't, as with "Press on her left traps for 30 seconds." kept to the left.
- **Other one-sided work is called even too:** "Press her left calf for a while.", "Turn her head to the left for 30 seconds.", "Press her neck with your thumb along the left side for 30 seconds." and "Press the inside of her left ankle for 10 seconds, then the other side for 10 seconds."
- **Time is left out with no mark.** "Press her left calf for 10 seconds and release, three times." and "Press her left calf three times, holding for 10 seconds." get 0:10. "For 20 seconds each way" and "for 20 seconds per side" count once, and "then the right for 20" gets nothing.
- **"Press her Lt calf" is copied unchanged,** with no question, so both passages name the left calf.
- **A set time can count twice or move.** Join two rows with set times and press Enter: the first keeps both times, and the second is counted again. Paste a sentence ahead of one with a set time, and the new sentence takes that time. The row is marked "check time" either way, but if it's mirrored, the verdict ignores that.
