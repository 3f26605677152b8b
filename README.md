# Now the Other Side

This page is an editor for massage teaching scripts. You write a sequence for one side of the client, and it writes the other side for you. It keeps the two in step as you edit either one, and it checks that both sides get equal time. It runs in your browser, with no server, and keeps your script there.

## Your first script

Run this command in the project's folder, and then open http://127.0.0.1:8080 in your browser. The page has been tried only in Chromium.

    stet run --watch

1. The page opens on an example. Choose **start your own** to get a blank script.
2. In the left column, type "With your right hand, press her left calf for 30 seconds." The right column now says "With your left hand, press her right calf for 30 seconds." The outline of the body gives each calf 0:30, and the page says "Both sides are even".
3. Press Enter, and type "Knead her left calf for another 20 seconds." Choose **Left only** under that sentence, and it leaves the right column. The calves turn orange, and the page says "The right calf gets 20 seconds less than the left."
4. To print the script, choose **Handout** and then **Print**. The handout has the left side and then the right, and it warns you first that one area is uneven.

## What is proved, and what is only tested

It is proved that mirroring a sentence twice gives back exactly your words, and that a one-sided sentence is never copied across. It is also proved that time is counted in whole seconds, that it goes only to parts that the page has read as the client's or that you have chosen, and that every area whose two totals differ is listed.

How the page reads your words is only tested, because it goes by word lists and doesn't understand English. So it can misread a side, a part, a time or a belly with no warning, and then mirror wrongly or call uneven work even. Check each row's colors and times. **Words** overrules any wrong "left" or "right", and **Time** overrules any wrong time.

## Two habits that keep a script right

- **Correct a doubtful word in the copy that you wrote.** The copy that you type in keeps its words, and the other follows. So if "her left traps" is asked about and you make it "trapezius" in the right copy, your own left copy changes to "her right trapezius". Naming the belly in the right copy of "Circle clockwise." leaves both copies counterclockwise in the same way.
- **Use Words to keep a side that's a fact.** "Pregnant clients must lie on their left side." is mirrored to "their right side" without a question, and so is "Her liver is on the right side". Open **Words** under the copy that's correct, and choose "Not a side".

## Reference

You don't need the rest to get started. Each subject gives its rules, then its limits with the way round each, and then just what is proved of it. Most limits come with no mark or question.

1. [Editing, saving and printing](#editing-saving-and-printing)
2. [Lefts and rights in the mirror](#lefts-and-rights-in-the-mirror)
3. [Circles](#circles)
4. [Whose a part is](#whose-a-part-is)
5. [Which side gets the time](#which-side-gets-the-time)
6. [Which part gets the time](#which-part-gets-the-time)
7. [How long it takes](#how-long-it-takes)
8. [Setting a row's time](#setting-a-rows-time)
9. [The totals, and whether the sides are even](#the-totals-and-whether-the-sides-are-even)
10. [For programmers](#for-programmers)

### Editing, saving and printing

- **Type or paste in either column.** Each sentence gets a row, even after a no-break space, or if it opens with a quote or a bracket. Enter starts a new one, and Backspace at the start of a row joins it to the one before.
- **The colors show how it was read:** green for the client, purple for the student and blue for time. A shaded word is swapped in the other copy, and a dotted one isn't.
- **Left only** and **Right only** keep a sentence to one side.
- **Handout** gives a clean copy to print, and first warns of any imbalance, any one-sided time that's unread or needs checking, and any word to check.
- **Script** saves the script to a file, and **Open** reads one back.

**Limits**

- **A very long row can freeze the page,** above all if it's kept to one side. Sentences with no capitals stay in one row, so begin each with a capital, or put each on its own line.
- **A pasted list keeps its numbers,** so the handout numbers it twice. Delete them.
- **A printed handout can end in blank sheets.** Print just the pages that have text.

**Proved:** a one-sided sentence has no words and no time in the other passage, even after it's retyped, split, joined or ruled on. Each passage of the handout has just its own sentences, in order. Opening a file leaves each sentence on the side that the file gives. (sentence.stet, script.stet, balance.stet, handout.stet)

**Only tested:** the handout's headings and its copied text. Undo, saving and two tabs at once.

### Lefts and rights in the mirror

- The mirror is a true one: the student changes hands when the client's side changes.
- "Right" meaning correct and "left" meaning remaining aren't swapped. A sentence that can be read both ways, such as "Start with the right leg", is taken to mean the side.
- **If the page can't tell** whether a "left" or a "right" is a side, it leaves the word alone and asks. A question stays under the copy that the word was written in, even if you edit the other. In a one-sided sentence, the page asks only if the answer could change where time goes.
- **Words** lets you overrule the page on any "left" or "right". A ruling holds while the word is between the same two neighbors, however you type or paste around it. It lapses while the word or a neighbor differs, and is back once they're put back in that row.
- When "the left" or "the right" and a part of the body are followed by a word that the page doesn't know, as in "the right neck support", it leaves the side as written and asks. It knows small words, numbers, adverbs, directions, postures and the rest of a part's name, such as "blade" or "flexor". It knows a verb only where one is due, as in "the left hand holds". A ruling comes first. The rule stops at "the", so "her right neck support" and a bare "right neck support" are swapped, and so is "press the right shoulder point", since "point" is known. It also asks after "find", "choose" or "make sure you", and about a word that it keeps after "her" or "your", or ahead of a part.
- "Her left lower back" or "upper back" has a side. "Her left back" is asked about, because of "bring her right back".

**Limits**

- **It doesn't always ask about "the right" and a part.** "Use the right finger for the job", "In the right hands" and "the right side of comfortable" are swapped. Choose "Not a side" in **Words**.
- **A fact is mirrored like an instruction, and a correction in the other copy can turn yours round.** The [two habits](#two-habits-that-keep-a-script-right) are the way round these.
- **"Lt" and "Rt" aren't sides,** and are copied unchanged. Write "left", "right", "L" or "R".
- **A lapsed ruling is kept by its row.** So it doesn't follow words that are cut and pasted into another, and it does apply to the same three words if they're written in that row later. If the other copy swapped the word meanwhile, mending the neighbor there doesn't bring it back, so mend it in the copy that you changed.
- **A sentence remembers one copy, and its words don't.** So a doubtful word that's typed into the second copy while the first has a question open is asked about under the first. Keeping the sentence to the second side and mirroring it again moves its questions there. **Words** settles a word in either copy.

**Proved:** (wording.stet, directions.stet, sentence.stet, sense.stet, questions.stet)

- Mirroring twice returns the original words, byte for byte. Each copy is the mirror of the other, whichever was edited, and the edited one has just what was typed. Mirroring changes only words that are read as sides, directions, and an "a" or "an" ahead of a direction.
- A word that the teacher has called not a side is never swapped. Unless she calls it a side, nor is one that's found to be in doubt, one just after "time", "seconds", "minutes", "oil", "is" or "feels", or one just before "pressure", "amount", "depth", "angle", "way" or "place".
- A "left" or "right" that the page keeps after "her", "his", "their" or "your" is in doubt. A word in doubt is asked about, except in a one-sided row where no answer could move any time. "Her left lower back" has a side, unless the teacher rules otherwise.

**Only tested:** every other wording, on about 40 sentences, and which other words are sides or in doubt, as in "the right neck support". That a ruling holds through edits, or is back, whenever its word is between the same neighbors. That answering a question changes the copy that the word wasn't written in.

### Circles

- In the other copy, "clockwise" becomes "counterclockwise". That becomes "clockwise", and so do "counter-clockwise", "anticlockwise" and "anti-clockwise". A space can stand for the hyphen. An "an" just ahead of one becomes "a". A first capital, or all capitals, carries over. This works from either copy, in the handout too, and in a sentence with no "left" or "right".
- A "clockwise" that came from "anticlockwise" goes back to "anticlockwise", with its "an", even once that copy has been edited or kept to its side. The same goes for any other spelling, since a teacher's own is never rewritten. If the word is deleted and typed afresh, it has the usual mirror.
- The belly is always circled the same way. Nothing is reversed in a sentence that names the client's belly, unless she's only lying on it. Its names are "belly", "abdomen", "abdominal", "abs", "stomach", "tummy", "navel", "waist", "hara" and "colon", and their plurals. A belly that's watched, steadied or avoided keeps the direction too, and so does "abdominal breathing". "The belly of her calf" doesn't.
- A belly is the student's only by a ruling, or where "your" follows "from" or "against", as in "move from your belly". "Lean from the waist" counts too. Where words can't settle it, the direction is kept, as in "keep your belly movements clockwise", "move on from your belly routine" and "move from the hara".
- She's lying on it where the sentence says so, as under [Which part gets the time](#which-part-gets-the-time). An opening such as "On her stomach, rotate her left ankle" says so too, if its verb is done to any limb of hers but the hand, and the circle is said of a limb. It isn't in "bend her knees and circle clockwise". "Place them on their stomach" may mean the hands, so that needs a limb's circle too.
- A reversed direction is shaded, and a kept one is dotted. The page never asks about one, and **Words** doesn't list it. Reversing one moves no time.
- A direction only says how the work is done, so a sentence is timed as if it said "slowly" there. "In a clockwise direction" and "in clockwise circles" only say how too. A step that's only a direction, or a word such as "slowly", and a time goes on with the last part, as in "then counterclockwise for 20 seconds". It doesn't if its sentence has just timed something else, as in "Stir the oil for 10 seconds". "Then the other way" isn't counted.
- An older script keeps the copy that it saved, and the other follows these rules.

**Limits**

- **A direction goes by its own sentence alone.** A bare "Circle clockwise." is reversed even after a sentence about the belly. Naming the belly in it, in the copy that you wrote, keeps it. Two sentences that are joined in one row count as one.
- **Directions and the belly are known only in those words.** "Circle her gut clockwise" is reversed. "CW" and "clock-wise" aren't directions, and "anti-counterclockwise" is kept. **Words** can't overrule a direction, so reword the sentence, or write a one-sided one in each passage.
- **A limb's circle is kept if the page can't tell that the belly isn't worked,** and the belly may get a share of the time. That's so after "Lie her on her stomach", "Flip her onto her stomach", "lying on the mat on her stomach", "On her stomach, gently", "On her stomach, rotate the ankle", "Kneel at her waist" and "the belly of the muscle". Put that remark in a sentence of its own.
- **A belly circle's sides are still swapped,** so "clockwise, up the right side and down the left" is mirrored into a path that runs the other way. Keep both sides with **Words**.
- **"Counter" just ahead of "clockwise" is read as part of it,** even across a dash, so the mirror of "on the counter — clockwise circles" drops a word. Use a comma or a full stop.

**Proved:** (wording.stet, directions.stet, belly.stet, reading.stet, sentence.stet, balance.stet)

- Every direction is reversed with its capitals, apart from a doubled one such as "anti-counterclockwise", unless the sentence is read as being about her belly. Then none is.
- A sentence with no word for the belly is never read that way. A sentence with any of the belly's names always is, whether that's called "her", "your" or "the", unless it has "of" just after the name, or "on", "onto", "to", "or", "from", "against" or a word ruled the student's anywhere ahead of it. "From" and "against" make no difference to "her belly", "his" or "their", unless the sentence speaks of a student.
- Both copies of a sentence are read alike, and time comes from that reading or from a set time.

**Only tested:** which words are directions or name the belly, and how a reversed direction is spelled. That a spelling such as "anticlockwise" survives an edit, a split, a join or a reload. Telling that a belly is only lain on, the student's or a muscle's, and the sentences that the second proof leaves out, including the common "on her belly". That the time is the same whichever way the teacher writes the circle, and the same as with "slowly" in its place.

### Whose a part is

- The script is in English and speaks to the student, so "your" is the student's, and "her", "his" and "their" are the client's. Each reaches its part over any describing words, as in "your tired left arm" or "your strong, steady arms". To get past a comma or an "and", the word ahead of it has to be a known one such as "sore", end in "ed", or come straight after "your".
- With nobody named, a hand is the student's unless it's being massaged, and anything else is the client's unless it's being used as a tool or the advice is about stance. The page knows "keep the back straight" and the like of the spine, shoulders, arms, elbows and wrists, "arms locked", "lock the elbows", "engage the abs" and "lean from the hips". "Relax the shoulders" and "bend the knees" are the student's only ahead of "as you" or "while you".
- **"One foot" or "one knee" that's placed on a part of hers** is the student's. The page knows "on", "onto" and "against", after "place", "put", "rest", "lay", "set", "keep", "plant", "position", "brace", "press" or no verb. It's still hers in "lift one foot", "bend one knee onto her chest" and "place one foot behind her knee", so write "your" there.
- **"The forearm" in "your wrist and the forearm"** is the student's, as is any such part in a list after "your". If the list follows a word such as "with" or "on", the part has to be on the same limb, so the thigh is hers in "press her calf with your thumb and the thigh". There it's also hers if it has a time of its own, or repeats that word. A verb or a time between the two ends the list.

**Limits**

- **The page doesn't ask whose a part is.** With nobody named, "Relax the shoulders", "kneeling on one knee" and "the wrist on your right arm" are credited to the client. Write "your" ahead of the part.

**Proved:** time goes only to a part that's read as the client's, and that this row or an earlier one in the passage works on or has a time set for. A part after "your", "my" or "our" is the student's. One after "her", "his" or "their" is the client's, unless the sentence speaks of a student. A ruling on the "left" or "right" ahead of a part overrides both. (mentions.stet, owners.stet, credits.stet, timing.stet, balance.stet)

**Only tested:** finding the parts, and whose one is when nobody is named. Which words can come between "your" and its part, beyond a few such as "left" and "own".

### Which side gets the time

- A side in a part's name, as in "her left calf", is its own. "Both feet", or the belly, gives the time to each side.
- "On the left", "on her left side" or "(left side)" after a part names its side, unless it has one already. Only words of manner and time can come between, as in "her back gently with your palms for 30 seconds on the left". A limb takes such a side only if it's being massaged. Where the student kneels says nothing of which side is worked.
- "On" and the foot, hand, leg or arm that a part belongs to only names its side, as in "the sole on her right foot" or "the thigh and calf for 30 seconds on her right leg". "On each leg" or "on both legs" gives it each side, and a later "then on her left leg" is the same part. The limb still gets a share if the part has a side of its own, is placed on it, as in "rest her foot on her right leg", or comes after it, as in "On her right leg, press the calf". "The hand on her right arm" is the student's hand.
- A part with no side of its own takes the first of these that applies.
  1. Each side, for the whole time, if "on each side" is in its clause or opens the sentence. That goes for a later "Hold for 30 seconds on each side" too, but not for "on each side of the bone" or "one hand on each side".
  2. The side of the client's last part of the same limb that its sentence named, as in "Take her right foot and press the sole". The hip is a part of the leg, and the shoulder of the arm. A pair such as "her feet" neither lends a side nor takes one this way.
  3. The side that opens the sentence, as in "On the left side, press her back" or "On her right, knead her shoulders". A later "then on the right, press" begins afresh.
  4. The passage's side for a limb, and both for the midline or a pair.
- A step that names only a side, as in "Repeat on the right for 20 seconds" or "then on the other side", goes on with the last part on that side, and so does a later hold. "Switch sides" crosses as "the other side" does. After "one side of" a limb's part, "the other side" stays on that part.
- "Then her right" after a part is the same part on that side. It shares a time that comes after both or opens the sentence, so "her left calf, then her right, for 30 seconds" is 15 seconds for each, or 30 with "each". So do "then the other side" and "then her right calf". A time that comes between the two is the first side's alone, and "then her thigh" or "then repeat on the right" is a step of its own. Only two sides share, so give a third its own time.
- A word that's kept isn't a side for timing either. To work the same limb in both passages, write a one-sided sentence in each.

**Limits**

- **A side doesn't carry over to a part in the next row.** After "Take her right foot.", "Press the sole" and "the same foot" are on the passage's side. Name the side again.
- **Some ways of naming a side are missed,** and uneven work can then be called even: "then the other foot", "the other side of her neck", "Left side only:", "Working on the left side,", "along the left side" and "Turn her head to the left". Put the side with its part, as in "her left foot" or "her neck on the left".
- **"On each side" is known only in those words, or as "on each leg" and the like.** After "the calf", "per side", "on both sides" and a bare "each side" leave the time on one calf. "Hold for 30 seconds on each leg" goes to the whole of both legs.
- **"Switch sides" is known only in those words,** and like "the other side" it moves a hold, but not a part that's named again. So write "Switch sides and press her right calf". Each row crosses afresh, so "Switch sides." and then "Repeat on the other side." is back where it began. In one sentence they cross once.
- **Only "one side of" keeps "the other side" on the same limb.** After "Press the inside of her ankle" or "her ankle on one side", it crosses to the other foot. After "one side of her ankle", it doesn't cross until another part is named. Name the foot to be sure.
- **A pair doesn't lend its sides to a later part.** "Kneel at her feet and press the calf" stays on the passage's side, since giving it both would make one-sided work look even. So does "Lift both legs and press the calf". Write "both calves".
- **A time after "on the left, then on the right" isn't counted** if those follow their part, as in "Press her back on the left, then on the right, for 30 seconds". Give each side its own time.

**Proved:** a part with one side in its name, as in "her left calf", is on that side, and "on each side" doesn't move it. Time that's counted goes to what its own clause works on, and a hold stays on the side that was last worked. Once "on the right" or "the other side" is read as a change of side, the time follows it. "The other side" leaves both sides as both, and stays on the limb after "one side of her ankle". (mentions.stet, part_sides.stet, focus.stet, timing.stet, balance.stet)

**Only tested:** recognizing those phrases and "switch sides". Any side that's named apart from its part, as in "her back on the left", "the sole on her right foot" or "take her right foot and press the sole". That "then her right" shares the time.

### Which part gets the time

- A time is shared equally among the areas that its clause works on, and odd seconds go to those named first. A leg is the thigh and the calf.
- "Hold for 10 seconds" goes to whatever was last worked in that passage, and so does "Hold on the exhalation" or "on the inhalation". A pause, or time on the student's own body, is shown as not counted. So is time on a thing or a part that the page doesn't know, as in "Warm up the oil" or "Press on her traps". After "into", "along" or "at" the work is taken to go on, as in "Press into the mat". "To the mat" and "to the floor" only say which way.

A part can be named and not worked, in these ways.

- **What only comes before or after** an instruction gets none of its time: "Warm your hands for 15 seconds before touching her feet" isn't counted. The page knows "before", "after", "prior to", "once" and "having warmed", and takes the phrase as far as the next comma or instruction. A time inside the phrase is the phrase's own. "After stretching her hip, hold" holds the hip, and "just before her knee" is a place. A later hold refers to the phrase's part only if the instruction itself worked none.
- **A time straight after "wait", "pause", "rest" or "break"** isn't counted, unless it says where, as in "Pause for 5 seconds on her calf". Nor is a "5 minute break", "rest" or "pause" that opens a step or follows "a" or "with". "Without a break" and "after a break" leave the work its time. Other words aren't known, so a row that says only "5 minute lunch" goes to the last part, unless it ends in a full stop.
- **A part that only describes "pressure" or a "pillow"** isn't worked, as in "apply forearm pressure" or "warm the neck and shoulder pillow". "Her foot pressure points" and "give her left foot pressure" are still work. It stops at those two words, so "the neck cushion" gives her neck time.
- **A part that the client lies on** gets no time: "with the client on her back", "while she lies on her stomach", "let her rest on her back". The sentence has to say that it's the client who is on it, so "Press on her back" is still work.
- **"Abdominal breathing" and "the muscle bellies"** give the belly no time.
- **A part that the student watches** gets no time. The page knows "watch", "look", "observe", "monitor", "glance" and "keep an eye on", and for the face "check" and "notice" too.
- **A part that only responds** gets none while another is worked: "as her knee softens", "until her hip lets go".
- **A part that the student is warned off** gets none: "do not press directly on her knee", "with no pressure on her knee". A warning reaches as far as the next verb, comma or "and". Nor does a part that the student stays or keeps "off", "clear of" or "away from".
- **A part that's held steady while another is worked** gets no time: "as your left hand steadies her knee", "while you hold her ankle", "with one hand on her knee". The other work has to be in the same sentence, with no "then" between. A hold is work like any other if it's all that is done, as in "Hold her ankle for 20 seconds", or if it's a step of its own, as in "Press her thigh and hold her ankle for 20 seconds".
- **A part that's only said to be in a posture** gets no time, whoever's it is: "keep her leg straight and her foot flexed", "with the knee bent", "arms locked". The page knows a dozen such words, and takes any for the later parts after "keep". "Pull her arm straight" is still work.
- **A later "Hold for 20 seconds" never refers** to a part that was lain on, watched, in a posture, or steadied during other work. A time that's stated of the watching or the steadying goes to the work that's done meanwhile, unless that has its own.
- **"Back" says which way** in "up the left calf and back down", and is still a part in "down her neck and back".

**Limits**

- **The page stops at those words,** and takes any other part that a timed instruction names to be worked. So the knee in "Press her thigh, sparing her knee" still gets a share, and so do the belly in "On her abdomen, press her calf" and the back in "Rest her on her back". Each row shows where its time went, and putting the remark in a sentence of its own ahead of the timed one takes it out.
- **A hold skips work that the page doesn't know.** After the calf and then "Lift her into a cobra.", it goes to the calf. Name the part in the hold.

**Proved:** a part that's read as lain on, watched, steadied or in a posture gets no time for that, and a later hold doesn't refer to it. The teacher can still set a time for it. (mentions.stet, timing.stet)

**Only tested:** recognizing each of those, and matching each time to its part. Telling "Hold it", which goes on with the last part, from "Warm up the oil", which doesn't. Telling a part from "forearm pressure" or "the neck pillow", and work from a break. That real work is counted, and isn't shown as "not counted".

### How long it takes

- A breath is 5 seconds, "1 min 30" is 1:30 unless the number counts something else, a range counts as its shorter end, and a fraction is rounded to the nearest second. A time that's restated in brackets counts once, and a total takes the place of the time that it sums. "Three times" multiplies a time in its own clause, and "Repeat three times" as a sentence by itself adds nothing. "For 10 seconds each" is for each part, unless a count comes first, as in "three times, 10 seconds each".
- The page never guesses a time. It marks a row "time not read" if a time or a repeat in it isn't in the totals. That goes for seconds, minutes or breaths that it hasn't accounted for, as in "a few minutes" or "Release after 10 seconds", and for "a count of". It also marks a "repeat", "more times" or "one more time" that adds nothing, or that only multiplies a pause. A range, a restated time, a total and whatever that sums get no mark.

**Limits**

- **Another number can be taken for the time, or added to it.** "SP6 - 30 seconds", "round 2 - 45 seconds", "x3 - 30 seconds", "2-1/2 minutes", "30 — 45 seconds", "30 seconds (3 x 10 seconds)", "(around 6 breaths)", "or 1 minute if it's tight", "instead of 20 seconds", "in her 70s", "a 90-minute session", "not eaten for 2 hours" and "diluted 1:20" are all misread. So are counts in "rocking it 10 times" and "twice as hard". Give a sentence one time, as "for 30 seconds" or "for 2:30", and put the rest in another, with its time set to none if it gets any.
- **The full stop of "sec.", "min." or "approx." ends the step,** which parts the time from its side, its count or its part. The time in "Wait approx. 30 seconds" goes to the last part. Leave the stop out.
- **Some repeats count once:** "Three times, press", "and release, three times", "three times, holding for", "3 passes of", "five points for 10 seconds each", "each for 10 seconds" and "each way". Write "for 10 seconds, three times".
- **A time in other words gets no mark,** as in "for a while", "for 5 exhales", "then the right for 20" or "do it again". Give it in seconds.
- **A row can be marked "time not read" though no time is missing,** as in "Don't repeat this on the right", "a count of ten seconds" and "with 10 seconds left". Setting its time clears the mark.

**Proved:** unless its time is set, a row's counted and "not counted" seconds are whole, and add up to the times that were read in it. Each is taken once, and is multiplied only by a count in that sentence, or by "each" and its parts. (clauses.stet, timing.stet, credits.stet)

**Only tested:** reading the times and counts rightly, which count goes with which time, and which rows are marked "time not read".

### Setting a row's time

**Time** lets you say what a row takes, where the page has missed or misplaced it.

- The button is under either copy of a row with words, and opens a list of lines that starts as what the row is credited now. Each has a length, an area and the client's left, right or both sides. Change, add or remove lines, and **Apply**. With no lines, the row takes no time. **Let the page decide** drops the set time. Applying or dropping is one step to undo. It changes no words, and copies nothing across.
- A length is whole seconds ("90") or minutes and two digits of seconds ("1:30"), from 1 second to 60:00. If any line has something else, nothing is applied, and a file with a length outside those limits is refused. Lines for the same place are listed as you gave them and add up, even past 60:00. "Both sides" gives the whole length to each.
- A place that's credited 0:00 gets no line to start with. One that's credited over 60:00 has to be shortened or cut into several lines before it can be applied.
- A set time replaces all that was read in the row, including "not counted" and "time not read", and is shown as "set by you". Each line gives just its seconds to just its place, whatever the words say. The other copy gets its mirror, unless the row is one-sided. A one-sided row with a set time asks about no word.
- A later "Hold" or "Repeat on the other side" goes on from the places that were set, which share it equally, with odd seconds to the first. Each has a side of its own, so "on each side" doesn't move it. A row that's set to no time is passed over.
- **"Check time"** marks a row whose words differ from those that its time was set for. It keeps the time. Applying again clears the mark, and so does typing the words back. Spaces at the ends aren't a difference, and nor is what a ruling changes, when it's made or when it lapses. Keeping the row to one side changes neither the time nor the mark.
- When a row is split, the first piece with words keeps the set time. Joining two rows with words keeps the lines of both, and marks the row if either had a set time. If both had, only applying again clears the mark. A row that's emptied loses its set time.

**Limits**

- **Two joined rows don't get their own set times back when they're parted.** A joined row that holds two sentences is split again as soon as it's typed in. The first then keeps all the lines and the second is read afresh, so its time can count twice. A sentence that's pasted ahead of one with a set time takes that time too. The first is marked "check time" either way, so set both again.
- **Time can be applied to words that another tab has changed** while it was open, with no mark. Edit in one tab at a time.

**Proved:** the rules above on what a set time gives in each copy, what it replaces, and which places a later hold goes on from. So are those on where the time is after rewording, a split or a join, on applying no line if one is refused, and on changing no words and copying nothing across. Of the mark, it's proved when rewording or a join makes it, that applying clears it, and that a ruling or keeping the row to one side doesn't change it. (drafts.stet, set_times.stet, sentence.stet, script.stet, balance.stet)

**Only tested:** reading a length, refusing a file with a bad one, and which place gets a hold's odd second. That a marked row stays marked through further edits, until its old words are typed back. The mark after a split, and that moving a row keeps its time.

### The totals, and whether the sides are even

- **The outline** totals the whole script, with the client's left on the left. An area is orange if its sides differ by even a second. Click one to mark the sentences that work on it.
- The sides are called even just when some time is counted, no area differs, and no one-sided row is marked "time not read" or "check time". The page says how many one-sided times have each mark, has a link to the first of each, and still lists any imbalance.

**Limits**

- **One-sided work can be called even** if its time is "not counted", as with "her left traps", "Left hand: 30 seconds" or "Press into the left palm", or goes to both sides, as with "her ear" or "her pec". Write "her left" and a part that's on the outline, or set the time.
- **Marks on mirrored rows aren't counted,** and leave the verdict alone. "2 set times need checking" counts only one-sided rows, as the unread times do. So a marked mirrored row shows in the script alone, and the handout doesn't warn of it. Look down the script before you print.

**Proved:** each area's total on each side is the sum of what the rows are credited there, and just the areas whose totals differ are listed. A script with no one-sided sentence has no imbalance. The rule above on calling the sides even is proved too, and so is that a mark never hides an imbalance. (balance.stet, verdict.stet, sentence.stet, reading.stet)

**Only tested:** that the credits are right.

## For programmers

The page is written in Stet, whose pages are experimental.

    stet test           # runs the tests
    stet prove          # proves the claims
    stet release        # writes the site to site/dist

The rules are in site/src/rules. The proofs are about those, and hold for any text, though they mostly start from how a sentence has been read. Passing an edit to the rules and showing their answers is only tested. The proofs don't rule out a panic, which is looked for by tests on jumbled words. No rule rests on a check at run time.

A sentence goes through these stages. Each rule's tests are next to its file, and are built from fixtures.tests.

| Stage | Where to start |
|-|-|
| Its text is cut into *pieces*, and read as *terms* | pieces.stet, terms.stet, reading.stet |
| It is mirrored, with its sides and *directions* | wording.stet, sense.stet, directions.stet, belly.stet |
| Each *part* of the body that it names becomes a *mention* | mentions.stet |
| Each part gets its side | part_sides.stet, which says what wins, and second_sides.stet |
| It is cut into *clauses*, which move the *focus* | clauses.stet, focus.stet |
| Its times are credited, and totaled | timing.stet, balance.stet, verdict.stet |

In site/src, editor.stet holds the script, times.stet works out its times, and views/ draws them. The tests there open the page, through helpers.tests.

### Stet's parts

It uses the look, icons, dialogs, menus, toasts, tooltips, uploads, extra/sortable and extra/undo. Three that might have fitted were left:

- extra/data_table, because the totals are labels on a drawing, and the sentences and the lines of a time are fields to edit, with nothing to sort or filter.
- widgets/shortcuts, because it leaves Ctrl+Z to a text field, and here that has to undo both copies.
- extra/panes, because the page scrolls as one document, and the outline has no use for more width.
