# Reviews

## 2027-01-08, of b432c56

Three bugs, none of which loses saved work. Everything below was seen in the built page, in Chromium. Each case starts from a newly pasted list, with the parts beginning at 13:00, 16:00, 21:00 and 21:45, unless it names the sample.

**What I tried.** 1,500 drawn celebrations, with pins, left-out and weak shots, essential people, moments, and bursts across parts and midnight. A separate checker compared their pages, statuses and warnings' counts with the README, and found nothing wrong. By hand: 24 odd lists (quotes, headings, dates, separators, repeats), the CSV, drags, touch, Undo inside dialogs, restoring, two tabs, going back to a stale tab, full storage, damaged and older saves, and the warnings' box at five sizes. With 150 essential people and 30 moments, a move took 0.3 s at 900 shots and 2.3 s at 9,000.

### Bugs

**1. Typing a person's exact name can make someone else essential.**

    A, 16:00:01, 5, Sofía; Mariana
    B, 16:10:00, 2, Ana

- Input: give the portraits 1 page, type `Ana` in *Essential people*, and press Enter.
- Right: Ana is essential and the album has B, as when she's ticked in *People*. That's her whole name, and SPEC.md says that anyone marked essential appears or is named in a warning.
- Seen: Mariana is essential. The album has A alone, and no warning names Ana. Only the chip shows the mistake.
- It also happens to a relative who was never photographed. In a list with Tía Luisa and no Luis, typing `Luis` marks her, and nothing warns of him.

**2. Adding a moment can put two unpinned shots of one burst in the album.**

    M1, 2026-11-14 13:00:00, 4, Sofía
    R1, 2026-11-07 16:00:00, 4, Sofía
    K1, 13:30:59, 5, Sofía
    K2, 13:31:00, 5, Sofía

- Input: the album has M1, K1 and R1. Add a moment in the portraits, from 13:31 to 13:40.
- Right: just one of K1 and K2, which are a second apart. SPEC.md allows one unpinned shot from a burst, and README.md says that a burst holds "whatever their parts and however they were placed in them".
- Seen: M1, K1, K2 and R1. It takes a list with parts on two dates, and some lines with no date.

**3. The blank-pages warning gives a false cause when she has left shots out.**

- Input: paste ten portraits, five minutes apart, from `P0, 16:00:07, 4, Sofía` to `P9, 16:45:07, 4, Sofía`. They fill the portraits' ten pages. Leave out P3.
- Right: a warning that doesn't blame the list, which has ten different shots for ten pages. The ticket says that this warning "gives no false cause".
- Seen: "There are too few different shots of the portraits, which leaves 1 page blank." With all ten left out it says the same of 10 pages, while the warning about "Her alone" rightly says that she left them out.

### For the owner to decide

These follow README.md, or it leaves them open, but they could hurt.

- **An essential person can be missed with frames to spare.** Paste `X1, 16:00:00, 5, Ana`, `X2, 16:00:01, 5, Beto`, `X3, 16:00:02, 4, Caro`, `Y1, 16:10:00, 4, Beto`, `Y2, 16:10:01, 5, Caro` and `Z1, 16:20:00, 3, Ana`. Mark Caro, Beto and Ana, in that order. Ana gets two shots, and Caro gets a warning. The other five orders show all three.
- **A restore brings back a pin that she has removed, without saying so.** Pin a two-star shot, save a version, unpin it, and restore: it's pinned again, so *Fewest stars* won't keep it out. A person's group that she has corrected since goes back too.
- **Correcting the quinceañera's name makes her a guest.** In the sample, edit every `Sofía` to `Sofía Ruiz`. She's now in Other guests, at weight 1. The only warning is that the list has no shots of "Her alone", and without that moment there's none.
- **A replaced celebration can be lost at once.** Paste a new list in one tab, and move a slider in another. Neither can undo the paste, and the old pins and versions are gone. The dialog does say so.
- **Two cameras' shots can share a name.** The second `IMG_0001` is skipped, though its time and people differ, and only the list's dialog says so. If it was an essential person's only shot, their warning says that no shot in the list has that name.
- **Steady shooting is one burst.** Ninety waltz shots, two seconds apart, give one photograph and seven blank pages.
- **One girl's photographs can show in another's album.** Paste a new list, use *Show my photos*, and Undo. The earlier celebration shows the later one's pictures wherever their file names match.
- **The CSV changes some names.** `0412` is written as `'0412`, and `20261114160509` as `'20261114160509`, so they no longer match their files.
- **Arrow keys don't give shares back.** In the sample, ten steps up on the Mass's slider and ten down turn 8, 10, 8, 14 into 8, 7, 7, 18.
