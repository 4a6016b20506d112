# Quinceañera Album Shares

A web page that divides a forty-page album among the Mass, the portraits, the waltz and the party, and chooses the photographs again whenever a share or a weight moves. It has no server, and keeps one celebration in the browser. It's written in Stet, whose pages are experimental, and has only been tried in Chromium.

    stet run --watch    # serves the page, and needs Node 22.15 or later
    stet test           # runs the tests
    stet prove          # proves the claims
    stet release        # writes the site to site/dist

## Using it

It opens on a made-up celebration of 900 shots.

1. **Paste a new list,** with a line for each shot: `IMG_0412, 13:05:10, 5, Sofía; Mamá Elena`. Check the times at which the page thinks each part began. They stay when you edit the list, unless you press *Guess again*.
2. **Divide the pages** by the ribbon's handles or the sliders, and choose how full each part's pages are. Raise *Fewest stars* to keep weak shots out.
3. **Favor people** by their group's weight, and mark those who are essential. *People* shows each one's share, and changes their group.
4. **Add moments,** such as the last doll or the cake, so that each gets its photographs.
5. **Open a frame** to see why it was chosen, pin it, leave it out or pin another from its burst. *Shots* has all the rest.
6. **Save versions,** and see who gains or vanishes between any two.
7. **Copy the names or download a CSV.** *Show my photos* puts pictures from your computer in the frames, by file name, until the page is reloaded.

## Fewest stars

This setting goes from 1 to 5. The page never chooses a shot with fewer stars, whether for its score, for a moment or for an essential person. An unrated shot counts as one star, so at 1 the album is as it was before there was a setting. A move is one step for Undo, and moving it back gives the same album again.

- **Pins stay,** however few stars they have, since it's she who chose them.
- **Choosing.** The rest are chosen just as if she had left the weak shots out. So a weak shot gives way to a better one of its burst, but still links that burst together.
- **Seeing.** In *Shots*, a weak shot that's neither pinned nor left out has the status "Too few stars", before "Near duplicate", "No pages" and "No room". Its dialog says why.
- **Warnings.** A part that runs out of shots keeps its pages. A warning of blank pages, or of a short moment, counts that part's or that moment's own shots with this status, if there are any. An essential person who is only in such shots is named in a warning that says so, and a pin settles it.
- **Keeping.** It outlasts reloads and edits to the list. A version saves it, and restoring brings it back. The sample, a new list, and celebrations and versions that were saved before there was a setting all have 1.

## Moments

A moment has a name, a part, a number of shots wanted from 0 to 20, a tick for *her alone*, and perhaps a first and a last minute, in a day that runs from 05:00. Adding, changing or removing one is one step for Undo. It's refused, with the reason, if its name is blank or is another's whatever the case or accents, if it has just one time, or if its last minute is before its first.

- **Its shots.** A moment with times *covers* the shots taken in those minutes, both included, on any date. One without covers whatever ends up in its part. When ticked, it covers only shots of exactly one person, who is in the Quinceañera group. Its *own* shots are those that it covers and that end up in its part, and moments can share them.
- **Moving.** A moment with times moves the shots that it covers to its part, unless their lines name a part. Where several cover a shot, the shortest decides, and then the first added. A changed moment keeps its place in that order. The accepted times don't change, and the list's dialog counts each part's shots before any are moved.
- **Choosing.** Pins come first, then essential people, then moments, then scores. Every shot in the album counts for its moments, however it was chosen. Of the moments that are short and can still take a shot, the one with the fewest chooses next, or the first added if they tie. It takes its allowed shot with the most stars, where an unrated shot has one. Among equals it takes the one farthest in time from the nearest that it has, and then goes by score. It adds no frames and borrows no page, and if it stays short, a warning gives both numbers and the cause.
- **Seeing.** *Moments* counts each one's own shots in the list and in the album. A shot's dialog, *Shots* and the CSV's last column name the moments whose own shot it is. A comparison lists each current moment whose count differs, going by the names of its own shots now.
- **Keeping.** Moments outlast reloads and edits to the list. Restoring a version keeps the current ones, and says so if the version's were different.
- **To begin with,** the sample has "Her alone", which wants six portraits of her. A new list has it too if at least six bursts have such a portrait, and otherwise has none. A celebration that was saved before there were moments has none.

## The rules

These are **proved** for every list of shots and every setting. They start from the shots as the page has read and dated them, and stop at what it works out. Reading the list, and drawing and wording the answers, are only tested.

**The album,** by the claims of `compose` in site/src/rules/album.stet:

- It has exactly forty pages, and each part has its share of them. The shares are the ones that she set, except that a part with a pin and no page borrows one.
- The parts come in their usual order. Each shot is on a page of its own part, and each part runs in order of time.
- No shot appears twice, no two shots have one name, and a shot that she left out doesn't appear.
- A shot with fewer stars than she asked for appears only if she pinned it. At 1, no shot has too few.
- Every pinned shot in the list appears. A part has more shots than frames only if all of them are pinned.
- Two shots come from one burst only if both are pinned, whatever their parts.
- A shot is passed over only if it's *ruled out*, its burst is already in the album, or its part's frames are full. Ruled out means left out, or with too few stars and no pin.
- An essential person is listed as missing exactly when no page shows them.
- They're missing only if each of their shots is ruled out, is in a part with no pages, or has lost its burst or all its part's frames to pins and other essential people. Another choice of shots might still have shown everyone (see Limits).
- At most one shot is chosen for an essential person's sake, and it shows them. None is if a pin already shows them.
- A moment is short only if each of its unchosen shots is ruled out, is in a part with no pages, or has lost its burst or all its part's frames to pins, essential people and moments. It chooses only its own shots, and no more than it wants.
- The list of shots that's saved, compared and copied is just what the pages hold, in their order.
- Choosing it never hangs.

**Moments,** in rules/moment.stet, rules/coverage.stet and lists/shot_list.stet:

- A moment is refused exactly when its name is blank or taken, it has one time, its last minute is before its first, or it has changed since she opened it. Otherwise it's kept as entered, apart from spare spaces, and the others stay as they were. Which names count as blank or the same is only tested.
- Its own shots are those described above.
- A shot whose line names a part stays there. Any other goes to the part of the shortest timed moment that covers it, or the first added of those that tie, and stays if there's none. No shot is lost or doubled.
- No moment changes which shots form a burst, whatever the pause.

**Dates,** by the claims of `with_dates` in lists/shot_list.stet: giving undated shots their days changes no dated shot and no time of day. Two undated shots that are within ten seconds, in the day that runs from 05:00, stay as close as they were, whatever their parts. So they're in one burst if they're within the pause.

**Her changes,** in rules/change.stet, rules/version.stet and project.stet. These don't cover Undo or pasting a new list, which replace the whole celebration, pins and versions included.

- Pinning a shot pins it, and leaving it out leaves it out. Changing a setting, or marking another shot, leaves it as it was.
- Forgetting the left-out names that are no longer in the list forgets all of those, and changes nothing else.
- Marking someone essential makes them so, and leaves everyone else as they were. Changing any other setting changes only that one, and never who is essential.
- Moving a share to the pages that it's shown with changes nothing, even where a pin has borrowed a page.
- Moving *Fewest stars* and moving it back gives the same settings, pins and left-out shots, and so the same album.
- Editing the list keeps the pins, the left-out shots, the essential people, the moments, the settings and the versions. Shots and people are known by name, so a renamed shot is no longer pinned or left out, and a renamed person loses the group that they were given, even Quinceañera.
- Accepting a list stores the times that it was read with, if any line needed them. A list that has times is read with those, whatever its text.
- A version is saved with the album that its settings give. After that only its name can change, and only deleting it removes it.
- Restoring a version keeps the current pins, left-out shots, essential people and moments, so the album may differ from the one that was saved. All else goes back to the version's, including people's groups, and any pin, left-out shot or essential person that she has since removed.

**What she's told,** in rules/warnings.stet, rules/shortfall.stet and rules/comparison.stet:

- There's a warning for each missing person, each pin whose shot has left the list, and each overfilled part. Whenever left-out names are no longer in the list, one warning holds all of them. Each has the right names and numbers, and a missing person's has a cause that's true.
- A moment is warned of exactly when it's short, with both numbers and a cause that's true.
- A warning of blank pages has the right number of pages, and the right count of that part's shots that she left out.
- A warning of a short moment, or of blank pages, has the right count of that moment's or that part's shots with the status "Too few stars".
- A comparison lists everyone whose number of shots differs, once, with both numbers, and nobody else. Someone *vanishes* if they were shown and now aren't, *arrives* if it's the other way round, and otherwise *gains* or *loses*. The shots that it calls added or dropped are those whose names are in just one of the two. It lists the current moments whose counts differ, with both numbers, and no others.

**Repeats,** in rules/scores.stet: for someone whose weight isn't zero, the formula gives each appearance less than the one before, through the 240th. That the choosing follows the formula is only tested.

The proofs stop there, and these are **only tested**:

- Reading a list: its headings, separators, cells, times and dates, which day is given to a line with no date, matching the spellings of a person's name, guessing people's groups and who the quinceañera is, and placing shots in parts by the accepted times. All that's proved is that no name is read twice, that stored times aren't guessed again, that dating keeps close undated shots together, and how moments then move the shots.
- Which of the allowed shots are chosen, including the order of the moments' turns, and the reason that's shown for one that isn't. Both are compared with a slow model, in rules/model.tests, on generated celebrations with pins, essential people, moments, left-out shots, shots of nobody, bursts and each setting for stars.
- That weak shots are passed over just as if they were left out, on such celebrations too, and that at 1 the sample's album is the one that the build before the setting chose.
- Who gets a shot when essential people compete, by the same model. If there are just two, both appear whenever any album could show both, which is compared with a search of every choice.
- How many pages each of the other parts gives or takes when a share moves, where a handle of the ribbon lands, how many shots go on each page, that blank pages get a warning, and that it blames the list only when no shot of the part is ruled out.
- That an edit begins with the accepted times, and changes them only when she asks. That's tested on drawn runs of edits and reloads.
- Which celebrations start with "Her alone", that older ones open with no moments, and that new and older ones have 1 for *Fewest stars*.
- That Enter marks the name that she typed, and that a drag is one step for Undo. Drags are tried with the mouse.
- That each control asks for the right change, and that the page hands the rules the current list and settings.
- All that the page draws and exports, saving, two tabs, Undo and pasting a new list.
- That nothing panics, and that nothing else hangs. The other proofs are about calls that return.

This is **checked at run time**: a saved celebration is refused, with a notice, if its shares don't add up to forty, a setting is out of range, a moment is one that would be refused, or its versions' numbers don't rise. The shots in its versions aren't checked again.

## What the brief left open

- **Parts.** A list needn't name them. The page takes the three longest pauses as the breaks, and she can correct the times or reorder them. The times with which a list was accepted, guessed or not, stay through every edit and reload, until she changes one or presses *Guess again*. She can press that in any edit that shows the times, and the guess then follows the list until it's accepted. Otherwise only a new list is guessed, or one that has never needed times because every line named its part. Placing goes by the time of day, so portraits from another day need a `part` column. A part's cell that mentions two parts means the first.
- **Undated lines.** A time without a date is after midnight if it's before 05:00, and its day is a guess. Undated shots that follow each other within ten seconds, the longest pause that she can set, all take the day of the first one's part, before any moment moves them. A part's day is the middle one of its dated shots, or of the whole list's if it has none.
- **Lists.** Each line's cells can be set off by tabs, commas, semicolons or bars, whatever the other lines and the headings use. A shot whose name is repeated is skipped and reported, even if its case differs, or how its accents were typed.
- **Headings.** A line is taken for headings if it has no time, heads both a name and a time, and has two cells that are plainly headings, as "File name" is and "Foto del pastel" isn't. People can run on under blank headings. The dialog names each column that isn't read.
- **A date column** and a time column read as if they were one cell, and a time that has its own date keeps it. A line whose date is blank or can't be read is undated, and the dialog lists the dates that it needed and couldn't read. A time in the date's cell is ignored, unless either heading has other words, as "Modified time" has. Then that cell is taken to be about something else, and its column is named as unread.
- **Bursts.** A burst is a run of shots, each at most two seconds after the last, whatever their parts and however they were placed in them. She can set that pause from 0 to 10. A shot's dialog shows its whole burst, in order of time. Undated portraits from another day may join a burst of the Mass, and dating every line keeps them apart.
- **Pins against shares.** A part with a pin keeps at least one page. If its pins outnumber its frames, it gets more frames and a warning. A part with too few shots keeps its pages, and blank ones get a warning. That counts the part's shots that she left out, and those with too few stars. It says "too few different shots" only when there are neither.
- **Scores.** A shot scores its stars times one more than the sum of its people's worth. At 50%, a person is worth their weight, then a half of it, a third and so on, counted over the whole album. An unrated shot has one star. A weight of zero stops favoring a group, but doesn't ban it.
- **People.** Names match whatever their case or accents. A title such as Mamá, Padrino, Tía or Dama sets a person's first group, and the most photographed person without one is taken for the quinceañera. A sketch draws a woman or a man if the title tells which, and otherwise a plain figure.
- **Essential people.** Enter marks the name in the field, whatever its case or accents, and nobody else. Any suggestions begin with that name, and the arrow keys or a click pick another. Someone who is in the list keeps its spelling, and anyone else is named in a warning.
- **Captions** give as many whole names as suit the frame's width, and end like "and 4 more". In a narrow frame that can take another line. Pointing at one shows everyone.
- **Tabs and warnings** stay in view as the page scrolls, and in a narrow window the tabs are at the bottom. The warnings have room for three lines, or four in a narrow window, and the rest scroll. Two or more are counted. Their box ends between lines, and scrolling stops at a warning, except within one that's taller than the box.
- **Versions.** Restoring one brings back its settings, and keeps the current pins, left-out shots, essential people and moments too. If a shot is left out now and the version didn't leave it out, the message says that left-out shots were kept out, even if that shot wouldn't have been chosen. Editing the list keeps everything, and warns of a pin whose shot has gone. It asks first if another tab has changed the list or the title meanwhile. A new list starts over.
- **Left-out shots** are known by their exact names, so one that's renamed, even from `m3` to `M3`, can be chosen again. One warning counts the left-out names that are no longer in the list, and gives up to five. Its button forgets them all, as one step for Undo. Until then, a name that returns to the list is still left out.
- **Undo** goes back 100 steps, until she leaves the page or changes anything in another tab. A drag of a slider or a handle is one step, wherever it's pressed and whatever she used before. One that ends where it began changes nothing.

## Limits

- **Bursts go by time,** and not by who is in them. Three minutes of waltz shot every two seconds give one photograph, unless she shortens the pause or pins more.
- **An undated line can get the wrong day** when the parts are on different days, as when a moment moves it to another day's part. It's then out of order in its part, and may miss its burst of dated shots or join another. Giving the line a date settles it.
- **A pinned burst gives no unpinned shot,** even for an essential person, who is named in a warning instead. That's stricter than the brief, so that pinning swaps a shot and doesn't double it.
- **When three or more essential people compete,** the search can miss an album that shows them all, even with frames to spare. Whoever is missing is named in a warning, and a pin settles it.
- **A moment moves shots before any are chosen.** If it moves an essential person's only shot to a part with no room for it, they're named in a warning.
- **Dates have the day before the month,** unless they begin with the year. `11/7/2026` is 11 July, and nothing warns that 7 November was meant.
- **The day ends at 05:00.** Later shots of the party go to the Mass, even with dates, unless their lines name the party. Undated ones then come first in it, and an undated 04:59:59 and 05:00:00 aren't one burst.
- **Another "time" column beats "Date taken".** "Modified time" then places the shots, and "Exposure time" gets every line skipped.
- **Some rows are skipped,** and only the list's dialog says so: one with a line break in a cell, and a second camera's shot with a name that's already in the list.
- **Ticking and unticking *Pin*** in *Shots* lets a left-out shot back in.
- **Backspace** in the empty *Essential people* field removes the last person.
- **Arrow keys don't give shares back.** Each press is a move, so ten up and ten down can change the other parts' shares.
- **Photos go by file name.** After undoing a new list, its pictures show in the earlier celebration wherever the names match.
- **The CSV puts `'` before some names,** such as `0412` and `20261114160509`, so they no longer match their files.
- **Long file names are cut short** in small frames, and can lose their numbers.
- **There's no backup.** The browser has the only copy, and once Undo has gone, so has a replaced celebration.

## The code

site/src/rules has the rules and their proofs, site/src/lists reads and writes lists, site/src/studio.stet holds the state, and site/src/views draws it.

It uses Stet's look, data_table, undo, the divider from panes, MultiSelect, dialog, tabs, toasts, tooltips, shortcuts, uploads and icons. It leaves out `Panes`, whose sizes are pixels and not whole pages; diff_view, which compares text and not counts of people; sortable, since the album follows the order of the day and moments keep the order in which they were added; and zoomable, since the page chooses photographs but doesn't crop them.
