# Reviews

## 2027-01-09, at 1e822f5

I read the rules and the page, ran about 370 handwritten sentences through the rules, and repeated those below on the page. In Chromium I tried typing in either copy, Thai text, splits and joins, set times, undo, two tabs, 300 rows and printing. I saw no lost work and no broken proved rule. About 170,000 jumbled sentences gave no panic and all mirrored back, and on 385 of them Chromium gave the same mirrors as a native build. I didn't try full storage or another browser.

Each sentence is typed in the left column, under a mirrored row "Palm her left foot for 10 seconds." The page asks nothing, and shows no "time not read", for any of the bugs.

### Bugs, worst first

1. **A circle on the client's belly is reversed.** The ticket and README.md say that it never is, so each of these should keep "clockwise". The right copy of each says "counterclockwise".
   - "Stack your hands, place them on their abdomen and circle clockwise for 1 minute."
   - "Keep your belly movements clockwise."
   - "Begin your abdomen routine with slow clockwise circles."

2. **A direction makes time vanish or change sides, and one-sided work is then called even.** "Clockwise" only says how the work is done. With "slowly" in its place, the first three are timed rightly.

   | Sentence | Right answer | The page | With **Left only** |
   |-|-|-|-|
   | Take her left ankle and rotate clockwise for 20 seconds. | 0:20 left foot | 0:20 not counted | "Both sides are even" |
   | Rub her back clockwise on the left side for 20 seconds. | 0:20 left side of the back | 0:20 back, both sides | "Both sides are even" |
   | Place your left hand on her belly and circle clockwise for 1 minute. | 1:00 belly | 1:00 not counted | |
   | Rotate her left ankle clockwise for 20 seconds, then counterclockwise for 20 seconds. | 0:40 left foot | 0:20, and 0:20 not counted | |
   | Rotate her ankle clockwise on the right for 20 seconds. | 0:20 right foot | 0:20 left foot | |

3. **Time goes to a side or a part that isn't worked.** README.md says that time lands on the side that's named for it.

   | Sentence | Right answer | The page |
   |-|-|-|
   | Press the sole on her right foot for 30 seconds. | 0:30 right foot | 0:15 on each foot, and with **Left only**, "Both sides are even" |
   | Press her right calf, then her left, for 30 seconds each. | 0:30 on each calf | 0:30 left calf, and nothing on the right |
   | Press the calf on her right leg for 30 seconds. | 0:30 right calf | 0:10 each on the left calf, right thigh and right calf |
   | Press her calf for 30 seconds on each leg. | 0:30 on each calf | 0:20 left calf, 0:10 right calf, and 0:10 on each thigh |

4. **A limb's circle isn't reversed, though the sentence isn't about her belly.** The ticket says that the copies turn opposite ways unless it is, and that lying on it doesn't count. The right copy of each of these should say "counterclockwise", and says "clockwise". The last three also give half their time to the belly, which should get none.
   - "On her stomach, gently rotate her left ankle clockwise for 10 seconds." It's README.md's own example, with "gently". So is "On her stomach, rotate the left ankle clockwise for 10 seconds.", with "the".
   - "With the client lying on the mat on her stomach, rotate her left ankle clockwise for 10 seconds."
   - "Flip her onto her stomach and rotate her left ankle clockwise for 10 seconds."
   - "Knead the belly of the muscle on her left calf clockwise for 20 seconds."

5. **A time is read as the wrong length.** README.md says that the page never guesses a time. Each of these should get the length below, or else be marked "time not read".

   | Sentence | Right answer | The page |
   |-|-|-|
   | Press her left calf at SP6 - 30 seconds. | 0:30 | 0:06 |
   | Left calf, round 2 - 45 seconds | 0:45 | 0:02 |
   | Left calf x3 - 30 seconds | 1:30, or 0:30 in all | 0:03 |
   | Press her left calf for 30 seconds, or 1 minute if it is tight. | 0:30, the shorter end | 1:30 |
   | Press her left calf for 30 seconds instead of 20 seconds. | 0:30 | 0:50 |
   | Press her left calf lightly if she is in her 70s. | no time | 1:10 |
   | Three times, press her left calf for 10 seconds. | 0:30 | 0:10 |

6. **The student's knee is credited to the client.** "Press her left thigh for 20 seconds, kneeling on one knee." should give 0:20 to the left thigh, since SPEC.md credits only the client's body. It gives 0:10 to the thigh and 0:10 to her left knee.

7. **A printed handout ends in blank sheets.** Open the example, press **Handout**, and print from Chromium on Letter paper. It fits on one sheet, and comes out as three, of which two are blank. A script of 100 short rows comes out as 12 sheets. I printed to PDF.

### For the owner to decide

These follow a rule or a limit that's written down, or are wordings that nothing promises to read. Each could still hurt.

- **Should a belly circle keep its sides too?** "Circle her belly clockwise, up the right side and down the left side, for 1 minute." becomes "…clockwise, up the left side and down the right side…". The word is kept, but the path now runs counterclockwise, and a student may follow the path.
- **The belly is circled the wrong way** in the mirror of "Circle clockwise." after a belly row, and of "her tummy", "her abdominals" and "your clients' bellies". So it is in "On her abdomen, bend her knees and circle clockwise.", which is taken to say how she lies. **Words** can't overrule any of them.
- **A limb turns the same way on both sides** in "Kneel at her waist and rotate her left wrist clockwise.", "Lie her on her stomach and rotate her left ankle clockwise." and "Rotate her left ankle CW."
- **"Right" meaning correct is swapped without a question,** though SPEC.md says never. The mirrors read "In the left hands, this stretch is safe.", "Use the left finger for the job." and "Keep the pressure on the left side of comfortable."
- **Should one-sided time that's "not counted" stop the page from saying "even"?** It doesn't, as with "Press on her left traps for 30 seconds." kept to the left.
- **Other one-sided work is called even too:** "Press her left calf for a while.", "Turn her head to the left for 30 seconds.", "Press her neck with your thumb along the left side for 30 seconds." and "Press the inside of her left ankle for 10 seconds, then the other side for 10 seconds."
- **Time is left out with no mark.** "Press her left calf for 10 seconds and release, three times." and "Press her left calf three times, holding for 10 seconds." get 0:10. "For 20 seconds each way" and "for 20 seconds per side" count once, and "then the right for 20" gets nothing.
- **"Press her Lt calf" is copied unchanged,** with no question, so both passages name the left calf.
- **A set time can count twice or move.** Join two rows with set times and press Enter: the first keeps both times, and the second is counted again. Paste a sentence ahead of one with a set time, and the new sentence takes that time. The row is marked "check time" either way, but if it's mirrored, the verdict ignores that.

## 2027-01-09, second review, at c2fd388

I looked where the first review didn't, and leave out what it found. In Chromium, on the released page, I tried about 550 more sentences, rulings through edits, corrections made in the other copy, dragging rows, input-method typing, a phone's width and a paste of 1,000 sentences. No work was lost without warning to full or damaged storage, a killed browser, or a file that was empty or cut short. 1,500 random edits gave no panic and lost no text, and all undid, redid and reloaded exactly. I didn't try another browser or a real phone.

Each sentence is in the left column. From bug 2 on, it's under a mirrored row "Palm her left foot for 10 seconds." The page asks nothing, and shows no "time not read", for any of the bugs.

### Bugs, worst first

1. **A ruling is dropped by an edit elsewhere, and "right" meaning correct is swapped.** Write "Use the right finger for the job.", and in **Words** choose "Not a side". README.md says that this lasts until the word or one next to it is changed, and SPEC.md that such a "right" is never swapped. So both copies should still say "right" after each of these edits.
   - Put the caret just ahead of "the", and type "only ". The right copy becomes "Use only the left finger for the job." Typing " only" after "Use" gives the same words, and keeps the ruling.
   - Make that edit in the right copy. Her own left copy then says "the left finger".
   - Paste "Always use the right finger for this job." over the left copy. The right copy says "the left finger".

2. **The full stop of "sec.", "min." or "approx." changes the time, and uneven work is called even.** With the stop left out, or "about" for "approx.", each of these is timed rightly.

   | Sentence | Right answer | The page |
   |-|-|-|
   | Press her back for 30 sec. on the left. | 0:30 left side of the back | 0:30 on both sides, and with **Left only**, "Both sides are even" |
   | Press her calf for 30 sec. on each side. | 0:30 on each calf | 0:30 left calf, and nothing on the right |
   | Press her left calf for 10 sec. x 3. | 0:30 | 0:10 |
   | Press her left calf and thigh for 30 sec. each. | 0:30 each | 0:15 each |
   | Press her left calf and thigh approx. 30 seconds each. | 0:30 each | 0:30 not counted |
   | Wait approx. 30 seconds. | 0:30 not counted | 0:30 left foot |

3. **Time goes to the wrong side after "the other", or when the side opens the sentence.** README.md says that time lands on the side that's named for it.

   | Sentence, with **Left only** | Right answer | The page |
   |-|-|-|
   | Press her right foot for 30 seconds, then the other foot for 30 seconds. | 0:30 on each foot, and even | 1:00 right foot, and "The left foot gets 1 minute less" |
   | Press the right side of her neck for 30 seconds, then the other side of her neck for 30 seconds. | 0:30 on each side, and even | 1:00 right side of the neck |
   | Left side only: press her back for 30 seconds. | 0:30 left side of the back | 0:30 on both sides, and "Both sides are even" |
   | Working on the left side, press her back for 30 seconds. | the same | the same |

4. **A length is misread, or something that isn't work is credited as time.** README.md says that a time restated in brackets counts once, that a range counts as its shorter end, and that the page never guesses a time. Each of these should get the length below, or else be marked "time not read".

   | Sentence | Right answer | The page |
   |-|-|-|
   | Press her left calf for 2-1/2 minutes. | 2:30 | 0:30, and called even with 30 seconds kept to the right |
   | Press her left calf for 30 seconds (3 x 10 seconds). | 0:30 | 2:00 |
   | Press her left calf for 30 seconds (around 6 breaths). | 0:30 | 1:00 |
   | Press her left calf for 30 — 45 seconds. | 0:30 | 0:45 |
   | Hold her left ankle for 30 seconds, rocking it 10 times. | 0:30 | 5:00 |
   | Press her left calf for 30 seconds, twice as hard as before. | 0:30 | 1:00 |
   | In a 90-minute session, press her left calf for 2 minutes. | 2:00 | 92:00 |
   | Press her belly only if she has not eaten for 2 hours. | no time | 120:00 on the belly |
   | Rub her left calf with oil diluted 1:20. | no time | 1:20 |

5. **The student's limb, a thing or a break is credited to the client.** SPEC.md credits only the client's body, and README.md says that a part used as a tool is the student's, and that a pause or time on a thing isn't counted.

   | Sentence | Right answer | The page |
   |-|-|-|
   | Apply forearm pressure to her left thigh for 30 seconds. | 0:30 left thigh | 0:30 on her left forearm, and nothing on the thigh |
   | Place one foot on her left thigh and press for 30 seconds. | 0:30 left thigh | 0:15 thigh, and 0:15 on her left foot |
   | Stretch your left wrist and the forearm for 10 seconds. | not counted | 0:10 on her left forearm |
   | Warm the neck pillow for 2 minutes. | not counted | 2:00 on her neck |
   | "Press her left calf for 30 seconds.", and then a row "5 minute break" | 5:00 not counted | 5:00 left calf |

6. **The mirror drops a word.** "Put the oil on the counter — clockwise circles come next." should keep "counter —", since only sides and directions change. The right copy reads "Put the oil on the clockwise circles come next."

### For the owner to decide

These follow a rule that's written down, or are wordings that nothing promises to read. Each could still hurt.

- **Should a correction in the second copy be able to turn the first one round?** The edited copy keeps what's typed, so these rewrite a word that she wrote and never touched, with no warning.
  - Write "Press her left traps for 30 seconds.", which is asked about, and change "traps" to "trapezius" in the right copy. The question goes, the left passage works "her right trapezius", and the right passage her left.
  - Write "Circle clockwise.", and name the belly as README.md advises, but in the right copy. Both copies then say "Circle her belly counterclockwise." So they do if "tummy" is changed to "belly" there.
- **Facts and safety advice are mirrored without a question.** The right copies read "Pregnant clients must lie on their right side.", "Her liver is on the left side, so press lightly." and "Her heart is on the right side."
- **A side doesn't carry over to the next row.** After "Take her right foot.", "Press the sole for 30 seconds." goes to the left foot. After the right calf, "Press the same calf" goes to the left one. "Switch sides and hold for 30 seconds." stays on the same side.
- **A hold skips work that the page doesn't know.** After the calf and then "Lift her into a cobra.", "Hold for 20 seconds." goes to the calf.
- **More one-sided work is called even:** "Press her ear for 30 seconds.", "Press her pec for 30 seconds.", "Left hand: 30 seconds.", "Press into the left palm for 30 seconds." and "Press her left calf for 5 exhales."
- **Repeats are left out with no mark.** "3 passes of 10 seconds", "five points on her left calf for 10 seconds each" and "3 times, each for 10 seconds" all get 0:10.
- **A pasted list keeps its numbers,** so the handout numbers it twice, as in "2. 1. Palm her left foot".
- **Time can be applied to words that have since changed.** Open it on a calf row, change "calf" to "hip" in another tab, and apply. The calf gets the time, with no "check time".
- **A very long row freezes the page.** Sentences with no capitals stay in one row. With 100 of them kept to one side, a keystroke took 10 seconds. With 300, **Left only** hadn't finished after three minutes.
