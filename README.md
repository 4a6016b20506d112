# Quinceañera Album Shares

A web page that divides a forty-page album among the Mass, the portraits, the waltz and the party, and chooses the photographs again whenever a share or a weight moves. It has no server, and keeps one celebration in the browser. It's written in Stet, whose pages are experimental, and has only been tried in Chromium.

    stet run --watch    # serves the page, and needs Node 22.15 or later
    stet test           # runs the tests
    stet prove          # proves the claims
    stet release        # writes the site to site/dist

## Using it

It opens on a made-up celebration of 900 shots.

1. **Paste a new list,** with a line for each shot: `IMG_0412, 13:05:10, 5, Sofía; Mamá Elena`. Check the times at which the page thinks each part began.
2. **Divide the pages** by the ribbon's handles or the sliders, and choose how full each part's pages are.
3. **Favor people** by their group's weight, and mark those who are essential. *People* shows each one's share, and changes their group.
4. **Open a frame** to see why it was chosen, pin it, leave it out or pin another from its burst. *Shots* has all the rest.
5. **Save versions,** and see who gains or vanishes between any two.
6. **Copy the names or download a CSV.** *Show my photos* puts pictures from your computer in the frames, by file name, until the page is reloaded.

## The rules

These are **proved** for every list of shots and every setting. Most are claims of `compose`, in site/src/rules/album.stet.

- The album has exactly forty pages, and each part has its share of them. The shares are the ones that she set, unless a part with a pin was given no page.
- No shot appears twice, and a shot that she left out doesn't appear.
- Every pinned shot in the list appears. Moving a control or restoring a version never unpins one.
- Two shots come from one burst only if both are pinned.
- An essential person is listed as missing exactly when no page shows them, and each missing person has a warning.
- A shot is passed over only if it's left out, its burst is already in the album, or its part's frames are full. Counting a part's frames is only tested.
- For someone whose weight isn't zero, the formula gives each appearance less than the one before, through the 240th.
- A comparison lists everyone whose number of shots differs, with both numbers, and nobody else.

These are **only tested**:

- Reading a list, which includes skipping a shot whose name is repeated, matching the spellings of a person's name, and placing shots in parts.
- That the best-scoring shots are the ones chosen, which is compared with a slow model.
- That essential people get frames before anyone else. The search is greedy, so with very few frames it can warn of someone whom a cleverer choice would fit in. A pin settles it.
- All that the page draws and exports, the reasons in its warnings, undo and saving.
- That nothing panics or hangs. The proofs are about calls that return.

## What the brief left open

- **Parts.** A list needn't name them. The page takes the three longest pauses as the breaks, and she can correct the times or reorder them. That goes by the time of day, so portraits from another day need a `part` column. Without a date, a time before 05:00 is after midnight.
- **Bursts.** A burst is a run of one part's shots, each at most two seconds after the last. She can set that from 0 to 10. A burst with a pin gives no unpinned shot, which is stricter than the brief, so that pinning swaps a shot and doesn't double it.
- **Pins against shares.** A part with a pin keeps at least one page. If its pins outnumber its frames, it gets more frames and a warning. A part with too few shots keeps its pages, and blank ones get a warning.
- **Scores.** A shot scores its stars times one more than the sum of its people's worth. At 50%, a person is worth their weight, then a half of it, a third and so on, counted over the whole album. An unrated shot has one star. A weight of zero stops favoring a group, but doesn't ban it.
- **People.** Names match whatever their case or accents. A title such as Mamá, Padrino, Tía or Dama sets a person's first group, and the most photographed person without one is taken for the quinceañera.
- **Versions.** Restoring one brings back its settings, and keeps the current pins and essential people too. Editing the list keeps everything, and warns of a pin whose shot has gone. A new list starts over.

## The code

site/src/rules has the rules and their proofs, site/src/lists reads and writes lists, site/src/studio.stet holds the state, and site/src/views draws it.

It uses Stet's look, data_table, undo, the divider from panes, MultiSelect, dialog, tabs, toasts, tooltips, shortcuts, uploads and icons. It leaves out `Panes`, whose sizes are pixels and not whole pages; diff_view, which compares text and not counts of people; sortable, since the album follows the order of the day; and zoomable, since the page chooses photographs but doesn't crop them.
