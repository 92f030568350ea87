# Reviews

## 2027-01-08, of fb3dc46

Two bugs, and none in the arithmetic or in Split. Figures are in kg: the largest payload; each tank's
margin; the launch margin.

I drove the released page in Chromium, by keys, clicks, taps and the clipboard. I compared the figures
of 120 generated landers, before and after a split, with a separate calculation, and all agreed. I
also tried 2,000 parts with 30 phases and 8 tanks (no step took a second), look-alike phase names,
odd numbers in three languages, pasted blocks and lists, an export read back, cut, doubled and older
files, full storage, unreadable saves, two tabs, Undo after New, and a phone.

### Bugs

**1. Typing a choice into a cell saves a different choice, and can overstate the payload.**

- Input: in the cargo example, click once on Primary structure's "Leaves after" cell, type
  `Touchdown`, and press Enter.
- Right answer: Touchdown, and 148.496; 89.237; 98.894. The note under the grid says "Double-click a
  cell or just type, as in a spreadsheet". A double click and the same keys do give that.
- What it did: it saved **Orbit capture**, with no warning, and showed **188.348; 191.611; 201.268**.
  That's 39.852 kg of payload that doesn't fit, and it outlasts a reload.

It happens in each kind of column that has choices. Each of these is one click, the keys and Enter.

| Cell | Typed | Saved | Figures |
|-|-|-|-|
| Primary structure, Maturity | `Weighed` | Estimated | 135.236; 68.433; 64.830, for 154.736; 99.028; 114.925 |
| Primary structure, Maturity | `Existing` | Estimated | the same, for 152.396; 95.355; 108.912 |
| Primary structure, Subsystem | `Power` | Other | its mass is in the wrong subtotal |
| Launch adapter, Leaves after | `Stays aboard` | Touchdown | it's counted as released |
| A new tank, Leaves after | `Touchdown` | Orbit capture | |
| Course trims, Draws on, once there's a tank "Aux" | `Main tank` | Aux | None; 118.365 and −29.128; 98.894 |

Some words, such as `Braking` and `Layout`, come out right. In a page test,
`tab.click(cell(2, 5))` and then a `tab.press` for each key shows the bug.

**2. A second unreadable save is put out of reach, and the older one is downloaded in its place.**
This is rare, since it takes two saves that can't be read.

- Input: make the browser's save `{"name":"one"`, reload, and change Booked payload. Leave the notice
  alone. Make the save `{"name":"two"`, reload, and change Booked payload again. Click "Download what
  was saved".
- Right answer: `{"name":"two"`. README.md says "The latest save in the browser that was refused can
  be downloaded until it's discarded."
- What it did: it gave `{"name":"one"`, also after a reload. After "Discard it" the notice goes, and
  the later save isn't offered again.

### For the owner to decide

README.md names the first four as gaps. I tried each.

1. Under the export's headings, the pasted row `Tank,Power,Weighed,,1,1,250,spare` adds a tank of
   **1 kg**, where 1,250 was meant. So does one that ends `1,250,`. Without the headings, eight
   such cells are refused. Should they be here too?
2. A save in the browser that lacks a field opens with a default and no notice. Without Primary
   structure's mass, the example's largest payload is 232.736. It takes a save that was edited by hand.
3. When a script made two tabs save at the same instant, one change was lost in each of 20 tries. One
   person is unlikely to do that.
4. A Booked payload of 140 that's typed, but not yet entered, is back at 110 after a reload.
5. In a pasted list, a name that opens a quote swallows the rows up to the next quote. Three
   tab-separated rows of 5, 7 and 9 kg, named `Bolt`, `"` and `"` (ditto marks), add two parts and
   14 kg. That's how CSV quotes work, and the dialog does say "2 parts". Should a name that holds
   other cells be refused?
6. What leaves after a phase moves with it. Split Touchdown and click Later: the payload now leaves
   halfway through that burn, and the largest payload goes from 148.496 to 154.536 with no notice.
   Is that wanted?
