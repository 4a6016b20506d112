# Quinceañera Album Shares

This web page is for a photographer who has hundreds of pictures of a quinceañera, a girl's fifteenth birthday, and forty album pages to fill. You paste a list of your shots, and divide the pages among four *parts*: the Mass, the portraits, the waltz and the party. The page chooses the photographs, chooses again whenever you move a setting, and shows who gains or vanishes. It has no server, and keeps one celebration in your browser.

It's written in Stet, whose pages are experimental, and it has only been tried in Chromium.

## Running it

    stet run --watch    # serves the page and prints its address, and needs Node 22.15 or later
    stet test           # runs the tests, and needs Chromium
    stet prove          # proves the claims
    stet release        # writes the site to site/dist

## A first album

The page opens on a made-up sample of 900 shots. These steps replace it with an album of your own.

1. Press *Paste a new list*, and paste these lines. Each has a shot's name, its time, its stars and who is in it.

       IMG_01, 13:05:10, 5, Sofía; Mamá Elena
       IMG_02, 13:05:11, 4, Sofía; Mamá Elena
       IMG_03, 16:00:00, 5, Sofía
       IMG_04, 16:10:00, 2, Abuela Tere
       IMG_05, 20:30:00, 5, Sofía; Papá Raúl
       IMG_06, 22:00:00, 4, Sofía; Amiga Fer

2. The dialog guesses that the parts began at 13:05, 16:00, 20:30 and 22:00. Press *Make the album*. It has every shot but IMG_02, which is a near duplicate of IMG_01. With so few shots most pages are blank, and warnings say so.
3. Press *Save version*, and then move the Portraits slider under *Pages* to 1. IMG_04 loses its place, and the page says "Since Version 1: Abuela Tere vanishes".
4. Type `Abuela Tere` in *Essential people*, and press Enter. IMG_04 comes back in place of IMG_03.
5. Click IMG_01, pick IMG_02 from its burst, press *Pin*, and close the dialog.

This is the album that results. *Copy names* and *Download CSV* take it to another program.

| Page | Part | Shot |
|-|-|-|
| 1 | Mass | IMG_02 |
| 12 | Portraits | IMG_04 |
| 13 | Waltz | IMG_05 |
| 23 | Party | IMG_06 |

## What is proved, and what is only tested

In the rules below, **each list headed "Proved" holds for every list of shots and every setting. All the other rules are only tested.**

The proofs cover what matters most: the page count, pins, bursts, essential people, and the truth of the warnings and comparisons. They start from the shots as the page has read them, and stop at what it works out. Apart from the proof that choosing ends, they're about calls that return.

So reading a list is almost all only tested, and so is everything that the page draws, words, exports and saves. The same goes for two tabs, Undo, pasting a new list, whether each control asks for the right change with the current list and settings, and that nothing panics. Drags are tested with the mouse, and printing hasn't been tried.

Which of the allowed shots are chosen, and the reason that's shown for each, are compared with a slow model on generated celebrations. That includes the scores, the moments' turns, and who gets a shot when essential people compete.

## The rules

### Reading a list

Each line's cells can be set off by tabs, commas, semicolons or bars, whatever the other lines use. A line that can't be read is skipped and reported. So is a shot whose name is repeated, even if it differs in case or in how its accents were typed.

A line is taken for headings if it has no time, heads both a name and a time, and has two cells that are plainly headings, as "File name" is and "Foto del pastel" isn't. People can run on under blank headings. The dialog names each column that isn't read.

**Parts.** A `part` column can name a shot's part, and a cell that mentions two means the first. Other shots are placed by the time of day at which each part began, so portraits from another day need that column. The page guesses those times from the three longest pauses, and you can correct or reorder them. Once accepted, they stay through edits and reloads, until you change one or press *Guess again*. Any edit that shows the times has that button, and the guess then follows the list until it's accepted. Otherwise only a new list is guessed, or one that has never needed times.

**Dates.** The celebration's day runs from 05:00, so an earlier time without a date is after midnight. A date column and a time column read as one cell, and a time that has its own date keeps it. A time in the date's cell is ignored, unless either heading has other words, as "Modified time" has. Then that cell is taken to be about something else, and its column isn't read.

A line whose date is blank or can't be read is undated, and the dialog lists the dates that it needed and couldn't read. Undated shots that follow each other within ten seconds all take the day of the first one's part, before any moment moves them. A part's day is the middle one of its dated shots, or of the whole list's if it has none.

**People.** Their names match whatever their case or accents. A title such as Mamá, Padrino, Tía or Dama sets a person's first group, and the most photographed person without one is taken for the quinceañera. *People* shows each one's share, and changes their group.

Proved:

- No name is read twice.
- Accepting a list stores the times that it was read with, if any line needed them. A list that has times is read with those, whatever its text.
- Dating changes no dated shot and no time of day. Two undated shots that are within ten seconds, in the day that runs from 05:00, stay as close as they were, whatever their parts.

### Pages and frames

You set each part's share of the pages by the sliders or the ribbon's handles, and the other parts give or take to make room. You also choose how full its pages are, which sets its number of *frames*. A frame holds one shot.

Proved:

- The album has exactly forty pages, and each part has its share of them. The shares are the ones that you set, except that a part with a pin and no page borrows one.
- The parts come in their usual order. Each shot is on a page of its own part, and each part runs in order of time.
- No shot appears twice, and no two shots have one name.
- The list of shots that's saved, compared and copied is just what the pages hold, in their order.

### Choosing shots

A *burst* is a run of near duplicates: shots that are each at most two seconds after the last, whatever their parts. You can set that pause from 0 to 10 seconds.

Open a frame, or any shot in *Shots*, to see why it was or wasn't chosen, and its whole burst in order of time. There you can *pin* it or *leave it out*.

*Fewest stars* goes from 1 to 5, and starts at 1 in the sample and in a new list. An unrated shot counts as one star. A shot is *weak* if it has fewer stars than that, and is neither pinned nor left out. The album is chosen just as if you had left the weak shots out, so one gives way to a better shot of its burst, but still links that burst together. In *Shots* its status is "Too few stars", which comes before "Near duplicate", "No pages" and "No room". A shot that's weak or left out is *ruled out*.

The page places the pins first, then the essential people, then the moments, and fills the other frames by score.

Proved:

- Every pinned shot in the list appears, however few stars it has. A part gets extra frames only if all its shots in the album are pinned.
- No shot that's ruled out appears, and at 1 no shot is weak.
- Two shots come from one burst only if both are pinned.
- A shot is passed over only if it's ruled out, its burst is already in the album, or its part's frames are full.
- Choosing never hangs.

### Scores

A shot scores its stars times one more than the sum of its people's worth. A person's worth starts at their group's weight, and falls with each appearance anywhere in the album. When a second appearance counts for 50%, it falls to a half, then a third, and so on. A weight of zero stops favoring a group, but doesn't ban it.

Proved:

- For someone whose weight isn't zero, the formula gives each appearance less than the one before, through the 240th.

### Essential people

Tick someone in *People*, or type their name in *Essential people*. Enter or Tab marks the name that you typed, and nobody else. If anyone's name contains your text, the field suggests what you typed and then those people, whom the arrow keys or a click pick. Someone who is in the list keeps its spelling, and you can also add someone who isn't.

If just two people are essential, both appear whenever any album could show both. That's tested against a search of every choice.

Proved:

- An essential person is named in a warning exactly when no page shows them.
- They're missing only if each of their shots is ruled out, is in a part with no pages, or has lost its burst or all its part's frames to pins and other essential people.
- At most one shot is chosen for their sake, and it shows them. None is if a pin already shows them.

### Moments

A *moment*, such as the last doll or the cake, is something that should get its own photographs. It has a name, a part, a number of shots wanted from 0 to 20, a tick for the quinceañera alone, and perhaps a first and a last minute. Its name is matched whatever the case or accents. The sample starts with "Her alone", which wants six portraits of her. A new list has that too if at least six bursts have such a portrait, and otherwise has no moments.

Every shot in the album counts for its moments, however it was chosen. Of the moments that are short and can still take a shot, the one with the fewest chooses next, or the first added if they tie. It takes its allowed shot with the most stars, then the one farthest in time from the nearest that it has, and then the best score.

*Moments* counts each one's own shots in the list and in the album. A shot's dialog, *Shots* and the CSV's last column name the moments whose own shot it is. Moments don't change the times at which the parts began, and the list's dialog counts each part's shots before any are moved.

Proved:

- A moment with times *covers* the shots taken in those minutes, both included, on any date. One without covers whatever ends up in its part. When ticked, it covers only shots of exactly one person, who is in the Quinceañera group. Its *own* shots are those that it covers and that end up in its part, and moments can share them.
- A shot whose line names a part stays there. Any other moves to the part of the shortest timed moment that covers it, or the first added of those that tie, and stays if there's none. No shot is lost or doubled, and no burst changes.
- A moment chooses only its own shots, and no more than it wants. It adds no frames and borrows no page.
- It's short only if each of its unchosen shots is ruled out, is in a part with no pages, or has lost its burst or all its part's frames to pins, essential people and moments.
- It's refused exactly when its name is blank or taken, it has just one time, its last minute is before its first, or it has changed since you opened it. Otherwise it's kept as entered, apart from spare spaces. A changed moment keeps its place in the order, and the others stay as they were. Which names count as blank or the same, and the reason that's shown, are only tested.

### Warnings

A part that runs out of shots keeps its pages, and the blank ones get a warning. That says "too few different shots" only when none of the part's shots is ruled out.

One warning counts the left-out names that are no longer in the list, and gives up to five. Its button forgets them. Until then, a name that returns to the list is still left out.

Proved:

- There's a warning for each pin whose shot has left the list, and for each part that pins have overfilled. Whenever left-out names are no longer in the list, one warning holds all of them. Each has the right names and numbers.
- A missing person's warning has a cause that's true, such as that all their shots are weak.
- A moment is warned of exactly when it's short, with both numbers, a cause that's true, and the right count of its own weak shots.
- A warning of blank pages has the right number of pages, and the right counts of that part's left-out shots and weak shots.

### Changes and Undo

The celebration outlasts a reload. Pasting a new list replaces all of it, pins and versions included. An edit to the list asks first if another tab has changed the list or the title meanwhile.

Undo goes back 100 steps, until you leave the page or change anything in another tab. Adding, changing or removing a moment is one step, and so is forgetting left-out names. So is a drag of a slider or a handle, wherever it's pressed and whatever you used before, and one that ends where it began changes nothing.

Proved, apart from Undo and a new list:

- Pinning a shot pins it, and leaving it out leaves it out. Changing a setting, or marking another shot, leaves it as it was.
- Forgetting the left-out names that are no longer in the list forgets all of those, and changes nothing else.
- Marking someone essential makes them so, and leaves everyone else as they were. Changing any other setting changes only that one.
- Moving a share to the pages that it's shown with changes nothing, even where a pin has borrowed a page.
- Moving *Fewest stars* and moving it back gives the same settings, and so the same album.
- Editing the list keeps the pins, the left-out shots, the essential people, the moments, the settings and the versions.

### Versions

*Versions* compares any two saved versions, or one with the album now. When you restore one, a message says if other pins, essential people, left-out shots or moments were kept. It mentions a left-out shot that the version didn't leave out, even if that shot wouldn't have been chosen.

Proved:

- A version is saved with the album that its settings give. After that only its name can change, and only deleting it removes it.
- Restoring a version keeps the current pins, left-out shots, essential people and moments, so the album may differ from the one that was saved. All else goes back to the version's, including *Fewest stars*, people's groups, and any pin, left-out shot or essential person that you have since removed.
- A comparison lists everyone whose number of shots differs, once, with both numbers, and nobody else. Someone *vanishes* if they were shown and now aren't, *arrives* if it's the other way round, and otherwise *gains* or *loses*.
- The shots that it calls added or dropped are those whose names are in just one of the two. It lists just the current moments whose counts differ, with both numbers, going by the names of their own shots now.

### What you see

A frame has a sketch, which draws a woman or a man if a person's title tells which, and otherwise a plain figure. *Show my photos* puts pictures from your computer in the frames instead, by file name, until the page is reloaded. A caption gives as many whole names as suit the frame's width, and ends like "and 4 more", which in a narrow frame can take another line. Pointing at it shows everyone.

The tabs and the warnings stay in view as the page scrolls, and in a narrow window the tabs are at the bottom. The warnings have room for three lines, or four in a narrow window, and the rest scroll. Two or more are counted. Their box ends between lines, and scrolling stops at a warning, except within one that's taller than the box.

### Older saves

A celebration that was saved before the page had moments opens with none. A celebration or a version that was saved before it had *Fewest stars* opens with 1, which gives the album that it had then. A list that was saved without its parts' times has them guessed, and an edit begins with that guess.

Each save is checked as it's opened. It's refused, and the page shows the sample with a notice, if its shares don't add up to forty, a setting is out of range, a moment is one that would be refused, or its versions' numbers don't rise. The shots in its versions aren't checked again.

## Limits

**Choosing**

- Bursts go by time, and not by who is in them. Three minutes of waltz shot every two seconds give one photograph, unless you shorten the pause or pin more.
- A pinned burst gives no unpinned shot, even for an essential person. That's stricter than SPEC.md, so that pinning swaps a shot and doesn't double it.
- When three or more essential people compete, the search can miss an album that shows them all, even with frames to spare. Pinning a shot of the missing person settles it.
- A moment moves shots before any are chosen, so it can move an essential person's only shot to a part with no room for it.
- With 150 essential people and 30 moments, a move has taken 0.3 s at 900 shots and 2.3 s at 9,000.

**Lists**

- The day ends at 05:00. Later shots of the party go to the Mass, even with dates, unless their lines name the party. Undated ones then come first in it, and an undated 04:59:59 and 05:00:00 aren't one burst.
- An undated line can get the wrong day when the parts are on different days, as when a moment moves it to another day's part and it keeps its day. It's then out of order in its part, and may miss its burst of dated shots or join another, as portraits from another day may join a burst of the Mass. Giving the line a date settles it.
- Dates have the day before the month, unless they begin with the year. `11/7/2026` is 11 July, and nothing warns that 7 November was meant.
- Another "time" column beats "Date taken". "Modified time" then places the shots, and "Exposure time" gets every line skipped.
- A row with a line break in a cell is skipped, and so is a second camera's shot whose name is already in the list. Only the list's dialog says so. If that was an essential person's only shot, their warning says that no shot has their name.
- Pins and left-out shots go by exact names, so a shot that's renamed, even from `m3` to `M3`, is no longer pinned or left out.
- A renamed person loses the group that they were given. So correcting the quinceañera's name makes her a guest, and at most a moment of her alone warns of it.

**Controls**

- Ticking and unticking *Pin* in *Shots* lets a left-out shot back in.
- Backspace in the empty *Essential people* field removes the last person.
- Each press of an arrow key on a share is a move, so ten up and ten down can change the other parts' shares.
- A restore doesn't say when it brings back a pin that you had removed, or a group that you had corrected.

**Files**

- After you undo a new list, its photographs show in the earlier celebration wherever the file names match.
- The CSV puts `'` before some names, such as `0412` and `20261114160509`, so they no longer match their files.
- Long file names are cut short in small frames, and can lose their numbers.
- There's no backup. The browser has the only copy, and once Undo has gone, so has a replaced celebration.

## The code

It's all in site/src, where the comments call the photographer "she". A pasted list goes through it in this order:

1. **lists/** reads it. shot_list.stet calls on cells.stet, rows.stet, schedule.stet and dating.stet.
2. **rules/** chooses the album. listing.stet lets the moments move shots, and `compose` in album.stet calls choose.stet, which calls seating.stet for essential people and turns.stet for moments. The claims of `compose` are the album's proved rules, and each other claim is beside the code that it's about. The slow model is model.tests.
3. **project.stet** is what's saved, and **studio.stet** holds the page's state.
4. **views/** draws it. The page's tests share the steps in views/helpers.tests, and app.tests follows "A first album".

The page uses Stet's look, data_table, undo, the divider from panes, MultiSelect, dialog, tabs, toasts, tooltips, shortcuts, uploads and icons. It leaves out `Panes`, whose sizes are pixels and not whole pages; diff_view, which compares text and not counts of people; sortable, since the album follows the order of the day and moments keep the order in which they were added; and zoomable, since the page chooses photographs but doesn't crop them.
