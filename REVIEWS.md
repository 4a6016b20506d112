# Reviews

## 2027-01-08, of b432c56

Three bugs, none of which loses saved work. Everything below was seen in the built page, in Chromium. Each case starts from a newly pasted list, with the parts beginning at 13:00, 16:00, 21:00 and 21:45, unless it names the sample.

**What I tried.** 1,500 drawn celebrations, with pins, left-out and weak shots, essential people, moments, and bursts across parts and midnight. A separate checker compared their pages, statuses and warnings' counts with the README, and found nothing wrong. By hand: 24 odd lists (quotes, headings, dates, separators, repeats), the CSV, drags, touch, Undo inside dialogs, restoring, two tabs, going back to a stale tab, full storage, damaged and older saves, and the warnings' box at five sizes. With 150 essential people and 30 moments, a move took 0.3 s at 900 shots and 2.3 s at 9,000.

### Bugs

**1. Typing a person's exact name can make someone else essential.**

    A, 16:00:01, 5, Sofía; Mariana
    B, 16:10:00, 2, Ana

- Input: give the portraits 1 page, type `Ana` in *Essential people*, and press Enter.
- Right: Ana is essential and the album has B, as when she's ticked in *People*. That's her whole name, and SPEC.md says that anyone marked essential appears or is named in a warning.
- Seen: Mariana is essential. The album has A alone, and no warning names Ana. Only the chip shows the mistake.
- It also happens to a relative who was never photographed. In a list with Tía Luisa and no Luis, typing `Luis` marks her, and nothing warns of him.

**2. Adding a moment can put two unpinned shots of one burst in the album.**

    M1, 2026-11-14 13:00:00, 4, Sofía
    R1, 2026-11-07 16:00:00, 4, Sofía
    K1, 13:30:59, 5, Sofía
    K2, 13:31:00, 5, Sofía

- Input: the album has M1, K1 and R1. Add a moment in the portraits, from 13:31 to 13:40.
- Right: just one of K1 and K2, which are a second apart. SPEC.md allows one unpinned shot from a burst, and README.md says that a burst holds "whatever their parts and however they were placed in them".
- Seen: M1, K1, K2 and R1. It takes a list with parts on two dates, and some lines with no date.

**3. The blank-pages warning gives a false cause when she has left shots out.**

- Input: paste ten portraits, five minutes apart, from `P0, 16:00:07, 4, Sofía` to `P9, 16:45:07, 4, Sofía`. They fill the portraits' ten pages. Leave out P3.
- Right: a warning that doesn't blame the list, which has ten different shots for ten pages. The ticket says that this warning "gives no false cause".
- Seen: "There are too few different shots of the portraits, which leaves 1 page blank." With all ten left out it says the same of 10 pages, while the warning about "Her alone" rightly says that she left them out.

### For the owner to decide

These follow README.md, or it leaves them open, but they could hurt.

- **An essential person can be missed with frames to spare.** Paste `X1, 16:00:00, 5, Ana`, `X2, 16:00:01, 5, Beto`, `X3, 16:00:02, 4, Caro`, `Y1, 16:10:00, 4, Beto`, `Y2, 16:10:01, 5, Caro` and `Z1, 16:20:00, 3, Ana`. Mark Caro, Beto and Ana, in that order. Ana gets two shots, and Caro gets a warning. The other five orders show all three.
- **A restore brings back a pin that she has removed, without saying so.** Pin a two-star shot, save a version, unpin it, and restore: it's pinned again, so *Fewest stars* won't keep it out. A person's group that she has corrected since goes back too.
- **Correcting the quinceañera's name makes her a guest.** In the sample, edit every `Sofía` to `Sofía Ruiz`. She's now in Other guests, at weight 1. The only warning is that the list has no shots of "Her alone", and without that moment there's none.
- **A replaced celebration can be lost at once.** Paste a new list in one tab, and move a slider in another. Neither can undo the paste, and the old pins and versions are gone. The dialog does say so.
- **Two cameras' shots can share a name.** The second `IMG_0001` is skipped, though its time and people differ, and only the list's dialog says so. If it was an essential person's only shot, their warning says that no shot in the list has that name.
- **Steady shooting is one burst.** Ninety waltz shots, two seconds apart, give one photograph and seven blank pages.
- **One girl's photographs can show in another's album.** Paste a new list, use *Show my photos*, and Undo. The earlier celebration shows the later one's pictures wherever their file names match.
- **The CSV changes some names.** `0412` is written as `'0412`, and `20261114160509` as `'20261114160509`, so they no longer match their files.
- **Arrow keys don't give shares back.** In the sample, ten steps up on the Mass's slider and ten down turn 8, 10, 8, 14 into 8, 7, 7, 18.

## 2027-01-08, a second review, of 601a08f

Two more bugs, neither of which loses saved work. The code hasn't changed since the review above, so its three stand, and these are numbered after them. Everything below was seen in the built page, in Chromium. A case with a list starts as it does above.

**What I tried.** About 3,700 random actions in long runs, with the sliders and the ribbon dragged by mouse. After each, the page was compared with a second browser's fresh load of the same save, and each Undo and Redo with the state that it should give. The two pages always agreed, and the Undos led to bug 4. On 2,500 drawn celebrations, two competing essential people both appeared whenever any album could show both. By hand: 26 odd lists, files in other encodings, the CSV opened as a list, photographs replaced and damaged, *Copy names*, sorting and filtering *Shots*, double clicks, typing times, the ribbon's keys, going back to a page that wasn't cached, a burst of 900, dark mode and a phone's width. Printing wasn't checked.

### Bugs

**4. One drag of a slider can be two moves, so Undo gives an album that she never chose.** It happens when she has just used another slider, and presses the mouse on this one's track and not on its knob. A drag by touch was one move.

- Input: in the sample, drag the Parents' weight from 7 to 8. Press the track of *Fewest stars* at 3, drag to 5 and let go. Press Undo.
- Right: the setting is 1, and the album is as it was. The ticket and README.md both say that a move is one step for Undo.
- Seen: the setting is 3, and it takes a second Undo to reach 1.
- With the shares it changes the album too. After the same drag of the weight, press the Mass's track at 40, drag back to 8 and let go. The shares should still be 8, 10, 8, 14, as they are if no slider was used first. They're 8, 0, 32, 0, and Undo gives 39, 0, 1, 0. Pressing at 30 instead ends at 8, 10, 9, 13.

**5. A line that's typed into a list from a spreadsheet is skipped, for a false reason.**

- Input: paste two rows with tabs between their cells, as a spreadsheet copies them: `A`, `16:00:01`, `5`, `Sofía`, and `B`, `16:10:00`, `4`, `Sofía`. Make the album. In *Edit the list*, type a third line, `C, 16:20:00, 5, Abuela Tere`.
- Right: three shots, since that's the form that README.md gives, and the dialog takes lines "as typed or as copied from a spreadsheet". At the least, a true reason that tells her what to change.
- Seen: "Line 3: it has no time." She can't type a tab instead, since that key leaves the box. Once the list is accepted, C isn't in it, and no warning says so.

### For the owner to decide

These follow README.md, or it leaves them open, but they could hurt.

- **Ticking and unticking *Pin* lets a left-out shot back.** Leave a chosen shot out, and in *Shots* tick its box and untick it. It's in the album again, and only its status shows that.
- **One Backspace too many removes an essential person.** In the sample, type `Tia` in *Essential people*, and press Backspace four times. Abuelo Chuy is no longer essential, and only his missing chip shows it. Clicking the empty field and pressing Enter marks Sofía.
- **Dates with the month first are misread without a word,** if their day is 12 or less. README.md doesn't say that the day comes first. `A, 11/7/2026 11:59:59 PM, 5, Sofía` and `B, 11/8/2026 12:00:00 AM, 4, Sofía` are a second apart, and both are in the album. Portraits of `9/12/2026` come after those of `10/3/2026`.
- **A party that runs past 05:00 ends up in the Mass,** even with dates. After a Mass on `2026-11-14`, a shot at `2026-11-15 05:10:00` is on page 2. If undated lines name the party, its shots from 05:00 come first in it, and `04:59:59` and `05:00:00` are both chosen.
- **Another "time" column beats "Date taken".** Under `File name, Date taken, Modified time, Rating, People`, shots are placed and put in bursts by when they were modified. The dialog does say that "Date taken" isn't read. With `Exposure time` there instead, every line is skipped.
- **A cell with a line break loses its shot.** A spreadsheet's row with two people on two lines of one cell is skipped, since "its quotation marks don't match". So is one with a two-line note in a column that isn't read.
- **Long file names lose their numbers.** With names like `20261114_XV_Sofia_0028`, every small frame is labeled `20261114_XV…`, in a window 1,440 pixels wide.
