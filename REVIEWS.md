# Reviews

## 2027-01-08, of 35fd805

I found two small bugs, and no wrong fill, dose or residue. Unless it says otherwise, each case below is 80 kg in Washer 1, in real time, with every other step done as prompted.

### Bugs

1. **An abandoned batch's record counts an extension that never ran.** In a Light bleach wash, find the bleach too dark, change "Run 3 min" to 9, and abandon the batch without starting the timer.
   - Right: "0 of 9 min" under Extensions, since the jeans had no extension. README says that one which is stopped early counts in full, but this one never began.
   - The page: "9 of 9 min", above a Bleach row whose only run is "12:01 of 12 min". The supervisor is told that the whole allowance went on jeans that had none of it.
2. **On a phone, a fill's second button is mostly hidden behind the bottom bar.** On a screen of 390 by 800, take the Mid-blue enzyme wash to the fill of bath 6, an added rinse that two limits call for.
   - Right: both buttons are in view. README says that a fill's are at that size.
   - The page: the bar covers 40 of the 58 px of "I filled a different amount", in English and in Turkish, until the page is scrolled. In Turkish none of its label shows. The Light bleach wash's fills all fit.

### For the owner to decide

Each of these follows a rule that README gives, but could hurt.

1. **Should the first minute that a run goes over count toward the maximum?** In a Light bleach wash, change each of the bleach's extensions to 1 min, and stop each at 1:58. Nine are offered, so the jeans get 17:42 of extra bleach where the recipe allows 9. The record shows each run's time, but says "9 of 9 min" and "To recipe". Before the minutes could be changed, the same rule allowed that recipe 12 at most.
2. **Should undoing a first dose stop the stand's clock?** Add the bleach's two doses, undo both as if to correct the first, and enter them again an hour later. The jeans stood in bleach for that hour, but no alarm showed, and the record is "To recipe".
3. **Should jeans that are drained but not rinsed have a longest stand?** Drain the bleach, and fill its first rinse 8 hours later. The cloth holds 15,000 mg/kg of chlorine meanwhile, but no alarm showed, and the record is "To recipe".
4. **Should a run that's abandoned late be a deviation?** Start the bleach's 12 min, and abandon the batch an hour later. The run has "no stop recorded", and the record says "None recorded" under Deviations, with no minutes run late.
5. **Should the record say when only some of a family's products are tracked?** In the Mid-blue enzyme wash, set the cellulase to "Not tracked". The amylase still counts as enzyme, so neither the editor nor the plan warns. The enzyme after that bath shows as 25 mg/kg, in place of 2,025.

I haven't repeated the limits that the owner has already accepted, or README's open question.

### What I tried

I read all of the page's code and claims, and drove the built page in Chromium by mouse, touch and keys, moving its clock. Apart from the above, these went as README says:

- Whole washes in both languages, loads of 1 to 250 kg, and the chart following each bath on a phone.
- Changed minutes at and past their limits, with Undo and a reload.
- Weights, grams, rates and limits typed with either decimal mark and either thousands mark. Each was read rightly or refused.
- Double taps that land on the next screen's button, Back between two editors, a change of language while editing, and Turkish letters and markup in the remarks.
- Opening every screen offline from the release build, and killing the browser just after a step and just after saving a recipe.
- The clock set back and forward during a run, the alarm in a tab that had been hidden for over 6 minutes, and printing in dark mode.
- Typing remarks in one tab while taking steps in another. A step or a letter was lost when the two came at the same moment, which is README's limit on two tabs.
- 15,000 saved batches. The page opened in 3 s, and a step took under 0.1 s.

Served as README says, the page opens in English even in a Turkish browser, until "Türkçe" is pressed once. `stet run` opens it in Turkish.
