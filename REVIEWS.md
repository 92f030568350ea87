# Reviews

The four bugs below have been fixed, and an edit no longer takes a part out of a search. The owner
settled the other questions as the page behaved, and README.md has the rules.

## 2027-01-08, of fb3dc46

Two bugs, and none in the arithmetic or in Split. Figures are in kg: the largest payload; each tank's
margin; the launch margin.

I drove the released page in Chromium, by keys, clicks, taps and the clipboard. I compared the figures
of 120 generated landers, before and after a split, with a separate calculation, and all agreed. I
also tried 2,000 parts with 30 phases and 8 tanks (no step took a second), look-alike phase names,
odd numbers in three languages, pasted blocks and lists, an export read back, cut, doubled and older
files, full storage, unreadable saves, two tabs, Undo after New, and a phone.

### Bugs

**1. Typing a choice into a cell saves a different choice, and can overstate the payload.**

- Input: in the cargo example, click once on Primary structure's "Leaves after" cell, type
  `Touchdown`, and press Enter.
- Right answer: Touchdown, and 148.496; 89.237; 98.894. The note under the grid says "Double-click a
  cell or just type, as in a spreadsheet". A double click and the same keys do give that.
- What it did: it saved **Orbit capture**, with no warning, and showed **188.348; 191.611; 201.268**.
  That's 39.852 kg of payload that doesn't fit, and it outlasts a reload.

It happens in each kind of column that has choices. Each of these is one click, the keys and Enter.

| Cell | Typed | Saved | Figures |
|-|-|-|-|
| Primary structure, Maturity | `Weighed` | Estimated | 135.236; 68.433; 64.830, for 154.736; 99.028; 114.925 |
| Primary structure, Maturity | `Existing` | Estimated | the same, for 152.396; 95.355; 108.912 |
| Primary structure, Subsystem | `Power` | Other | its mass is in the wrong subtotal |
| Launch adapter, Leaves after | `Stays aboard` | Touchdown | it's counted as released |
| A new tank, Leaves after | `Touchdown` | Orbit capture | |
| Course trims, Draws on, once there's a tank "Aux" | `Main tank` | Aux | None; 118.365 and −29.128; 98.894 |

Some words, such as `Braking` and `Layout`, come out right. In a page test,
`tab.click(cell(2, 5))` and then a `tab.press` for each key shows the bug.

**2. A second unreadable save is put out of reach, and the older one is downloaded in its place.**
This is rare, since it takes two saves that can't be read.

- Input: make the browser's save `{"name":"one"`, reload, and change Booked payload. Leave the notice
  alone. Make the save `{"name":"two"`, reload, and change Booked payload again. Click "Download what
  was saved".
- Right answer: `{"name":"two"`. README.md says "The latest save in the browser that was refused can
  be downloaded until it's discarded."
- What it did: it gave `{"name":"one"`, also after a reload. After "Discard it" the notice goes, and
  the later save isn't offered again.

### For the owner to decide

README.md names the first four as gaps. I tried each.

1. Under the export's headings, the pasted row `Tank,Power,Weighed,,1,1,250,spare` adds a tank of
   **1 kg**, where 1,250 was meant. So does one that ends `1,250,`. Without the headings, eight
   such cells are refused. Should they be here too?
2. A save in the browser that lacks a field opens with a default and no notice. Without Primary
   structure's mass, the example's largest payload is 232.736. It takes a save that was edited by hand.
3. When a script made two tabs save at the same instant, one change was lost in each of 20 tries. One
   person is unlikely to do that.
4. A Booked payload of 140 that's typed, but not yet entered, is back at 110 after a reload.
5. In a pasted list, a name that opens a quote swallows the rows up to the next quote. Three
   tab-separated rows of 5, 7 and 9 kg, named `Bolt`, `"` and `"` (ditto marks), add two parts and
   14 kg. That's how CSV quotes work, and the dialog does say "2 parts". Should a name that holds
   other cells be refused?
6. What leaves after a phase moves with it. Split Touchdown and click Later: the payload now leaves
   halfway through that burn, and the largest payload goes from 148.496 to 154.536 with no notice.
   Is that wanted?

## 2027-01-08, second review, of 16f5572

Two more bugs, both in the keys of the grids. README.md says that the grid "works as a spreadsheet
does", and the page says "just type, as in a spreadsheet". The code is as it was for the first review,
so that one's bugs and questions stand. Figures are given as above.

I drove the released page in Chromium, and looked where the first review didn't. I tried moving by
Tab and the arrows, edits in a sorted, searched or folded grid, ticks that are hidden or undone,
Delete on blocks, copying and pasting across headings, scrolling away from an open cell, and Ctrl+Z
in each kind of field. I also tried subtotals for phases such as "TCM 1" and "TCM 01", names such as
`-Y panel`, Undo after Back or in a frozen tab, one file opened twice, and files with a byte order
mark or the wrong version. After each of 435 random steps, with Undo and Redo among them, the page
showed the same figures as one that was freshly loaded. I didn't check the arithmetic again.

### Bugs

**1. An arrow key doesn't end an entry, so the next cell's number is joined on to it.**

- Input: in the cargo example, click once on Flight computer's "Each, kg". Type `4.2`, press the Down
  arrow, type `35`, and press Enter.
- Right answer: Flight computer is 4.2 kg and Harness, below it, is 35 kg: 131.026; 61.829; 54.016.
  In a spreadsheet, an arrow keeps an entry that was begun by typing, and moves on. Enter in place of
  the arrow does give those figures.
- What it did: it saved Flight computer as **4.235** and left Harness at 21, with no warning, and
  showed **148.456; 89.174; 98.791**. That's 17.430 kg of payload that doesn't fit, and it outlasts a
  reload.

It's only caught if the joined digits aren't a valid entry. Each of these also ends with Enter.

| Cell | Keys | Saved |
|-|-|-|
| Flight computer, Each, kg | `5`, Down, `22` | 522 kg each |
| Flight computer, Qty | `3`, Right, `4` | a quantity of 34 |
| Separation, Δv | `2`, Down, `55` | 255 m/s, and Course trims is unchanged |

**2. Under Burns, Tab jumps from a cell to the Δv reserve, and a Δv that's typed next replaces that.**

- Input: in the cargo example, open Burns and click once on the name Deorbit. Press Tab, type `20`,
  and press Enter.
- Right answer: Deorbit is 20 m/s and the reserve is still 2%: 149.370; 91.316; 100.973. In a
  spreadsheet Tab goes to the next cell. It does here too if the name is retyped first, and then the
  same keys give those figures.
- What it did: Deorbit stayed at 25 m/s and **the reserve became 20%**, with no warning:
  **38.569; −145.314; −135.657**. With `0` in place of `20`, the reserve is gone and the payload is
  overstated, also after a reload: 158.637; 112.998; 122.655, for 152.878; 99.599; 109.256.

Tab leaves Parts in the same way from a cell that isn't open. Click Add part, type `Star tracker`,
Tab four times to reach Qty, and type `2`, Tab, `0.47` and Enter. The part is saved as 1 of 0 kg.

### For the owner to decide

1. A part that's edited out of a search goes at once, and the cursor lands on another part. Search for
   `Estimated`, double-click Harness's Maturity, type `Weighed`, and press Tab and Right twice. Type
   `23` and Enter. **Blankets and heaters** goes from 16 to 23 kg, and Harness stays at 21: 144.996
   for 151.746. With no search, those keys change Harness. The cursor also lands on another part when
   one is moved into a folded group. Should the row stay until the cursor leaves it?
2. Ctrl+Z in a field beside the margins takes back its text, but not yet the figures. Make Launch
   limit `1600`, press Enter, and then Ctrl+Z. The field reads 1500.000, while the largest payload
   stays at 166.877, for 148.496, until Enter or the field is left. A reload before then brings back
   1600. README.md does say that a field is saved only then. Should this be the page's Undo?
