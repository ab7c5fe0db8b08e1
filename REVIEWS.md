# Reviews

## 2027-01-08, of 35fd805

I found two small bugs, and no wrong fill, dose or residue. Unless it says otherwise, each case below is 80 kg in Washer 1, in real time, with every other step done as prompted.

### Bugs

1. **An abandoned batch's record counts an extension that never ran.** In a Light bleach wash, find the bleach too dark, change "Run 3 min" to 9, and abandon the batch without starting the timer.
   - Right: "0 of 9 min" under Extensions, since the jeans had no extension. README says that one which is stopped early counts in full, but this one never began.
   - The page: "9 of 9 min", above a Bleach row whose only run is "12:01 of 12 min". The supervisor is told that the whole allowance went on jeans that had none of it.
2. **On a phone, a fill's second button is mostly hidden behind the bottom bar.** On a screen of 390 by 800, take the Mid-blue enzyme wash to the fill of bath 6, an added rinse that two limits call for.
   - Right: both buttons are in view. README says that a fill's are at that size.
   - The page: the bar covers 40 of the 58 px of "I filled a different amount", in English and in Turkish, until the page is scrolled. In Turkish none of its label shows. The Light bleach wash's fills all fit.

### For the owner to decide

Each of these follows a rule that README gives, but could hurt.

1. **Should the first minute that a run goes over count toward the maximum?** In a Light bleach wash, change each of the bleach's extensions to 1 min, and stop each at 1:58. Nine are offered, so the jeans get 17:42 of extra bleach where the recipe allows 9. The record shows each run's time, but says "9 of 9 min" and "To recipe". Before the minutes could be changed, the same rule allowed that recipe 12 at most.
2. **Should undoing a first dose stop the stand's clock?** Add the bleach's two doses, undo both as if to correct the first, and enter them again an hour later. The jeans stood in bleach for that hour, but no alarm showed, and the record is "To recipe".
3. **Should jeans that are drained but not rinsed have a longest stand?** Drain the bleach, and fill its first rinse 8 hours later. The cloth holds 15,000 mg/kg of chlorine meanwhile, but no alarm showed, and the record is "To recipe".
4. **Should a run that's abandoned late be a deviation?** Start the bleach's 12 min, and abandon the batch an hour later. The run has "no stop recorded", and the record says "None recorded" under Deviations, with no minutes run late.
5. **Should the record say when only some of a family's products are tracked?** In the Mid-blue enzyme wash, set the cellulase to "Not tracked". The amylase still counts as enzyme, so neither the editor nor the plan warns. The enzyme after that bath shows as 25 mg/kg, in place of 2,025.

I haven't repeated the limits that the owner has already accepted, or README's open question.

### What I tried

I read all of the page's code and claims, and drove the built page in Chromium by mouse, touch and keys, moving its clock. Apart from the above, these went as README says:

- Whole washes in both languages, loads of 1 to 250 kg, and the chart following each bath on a phone.
- Changed minutes at and past their limits, with Undo and a reload.
- Weights, grams, rates and limits typed with either decimal mark and either thousands mark. Each was read rightly or refused.
- Double taps that land on the next screen's button, Back between two editors, a change of language while editing, and Turkish letters and markup in the remarks.
- Opening every screen offline from the release build, and killing the browser just after a step and just after saving a recipe.
- The clock set back and forward during a run, the alarm in a tab that had been hidden for over 6 minutes, and printing in dark mode.
- Typing remarks in one tab while taking steps in another. A step or a letter was lost when the two came at the same moment, which is README's limit on two tabs.
- 15,000 saved batches. The page opened in 3 s, and a step took under 0.1 s.

Served as README says, the page opens in English even in a Turkish browser, until "Türkçe" is pressed once. `stet run` opens it in Turkish.

## 2027-01-08, a second review, of 2193bb4

The page hasn't changed since the review above, so its findings stand, and I haven't repeated them. I found four more bugs, and again no wrong fill, dose or residue. Unless it says otherwise, each case is a Light bleach wash of 80 kg in Washer 1, in real time, with every other step done as prompted.

### Bugs

1. **Once the clock has been set back, time asleep isn't counted.** Start the bleach's 12 min. After a minute, with the page open, set the device's clock back an hour. The timer rightly carries on. A minute later, let the device sleep for 20 minutes. I simulated the sleep, by moving the time of day while the browser's monotonic clock stood still.
   - Right: "Stop the drum +10:00", with the alarm. README's limit is for a clock that's set back while the page is closed or asleep, and this one wasn't. The page does count those 20 minutes if its tab is closed for them, or if the clock wasn't changed.
   - The page: about 10 minutes left, also after a reload, and no alarm. Stopped when it asks, the jeans have had 32 minutes of bleach. The record says "12:00 of 12 min" and "To recipe".
2. **From the keyboard, a second Undo takes a step forward, and can start the timer for good.** Take the ticket's case 4: change the bleach's first extension to 5, and then to 2. Tab to "Undo last step", and press Enter twice, a second apart.
   - Right: "Run 5 min" and then "Run 3 min", as that case says, and as two clicks give.
   - The page: after the first press the focus is on "Start the timer", so the second starts the 5 min that he was taking back. That can't be undone, and uses 5 of the 9 minutes. Likewise at Desize's "Run 15 min", three presses undo the last dose, record it again and start the timer.
3. **On a phone, a double tap on a product's remove button removes the next product too.** On a screen of 390 by 800, edit the recipe, open Bleach, and tap "Remove product 1" twice, 0.1 to 0.3 s apart.
   - Right: just the soda ash goes. A double tap on a bath's remove button removes one bath, and on a wider screen this one removes one product.
   - The page: the sodium hypochlorite goes too, with no question. Kept and saved, the Bleach has no doses. Desize and Enzyme wash lose both their products in the same way.
4. **A copy of a recipe takes half of a change that another tab makes to the original.** Press "Copy Light bleach wash", and type a name. In another tab, change the original's hypochlorite from 15 to 5 g/L and its "Most in a batch" from 9 to 30, and save. Then save the copy.
   - Right: the recipe as it was copied, with 15 g/L and 9 min, or else a question, as when two tabs edit one recipe.
   - The page: the copy's field changes by itself, and it's saved with 15 g/L and 30 min, with no question. Neither version allowed that much bleach for that long.

### For the owner to decide

1. **Should a bath's stands have a limit together?** Change each of the bleach's nine extensions to 1 min, and let each of its eleven stands last 9:50. The jeans are in the bleach for 2 hours 10 minutes, where the recipe runs them for 21 minutes at most. The record is "To recipe". Each stand is judged alone, as you asked, but before the minutes could be changed that bath had five at most.
2. **Should every printed sheet name its batch?** Even with no extension or deviation, this wash prints on two A4 sheets, in either language. The second has the deviations, the remarks and both lines to sign, but no batch number, lot or date, unless the browser adds its own header. So a signed sheet that says "None recorded" would fit any batch.
3. **Should an alarm use the name that the Floor shows?** During a run, rename Washer 1 to "Washer 3", and Washer 2 to "Washer 1". The alarm says "Time is up at Washer 1", above a Floor where Washer 1 is free and Washer 3 has to be stopped. The batch keeps its own copy of the machine, as README says.
4. **Should a drain that's undone and entered again keep its first time?** Drain Desize, and fill the next bath 15 minutes later. Press Undo once too often, and then "Drained" again. The record now says "The jeans stood 15:04", though they were drained at once, and nothing takes that back. README gives this rule.

### What I tried

I read the page's code and claims, and drove the release build in Chromium. Apart from the above, these went as README says:

- 85 generated recipes and machines, with loads of up to 1,000 kg and doses of up to 30,000,000 g. Each was washed through the page's buttons, with different fills and doses, further amounts, extra rinses, changed minutes, early and late stops, Undo and reloads. The prompts, and the record's residues, totals and outcome, matched a separate model in exact fractions. Once my script read a record as blank, a second after opening it on a busy machine. That case matched in three more runs.
- The list of records: searching with Turkish letters in either case, sorting, and filtering by a name with quotes and a comma.
- A tab that was frozen, or left and brought back by Back, while another took steps. Back and Forward between two batches with a dialog open.
- A batch's save that fails and then succeeds, with a second tab open. A recipe saved into full storage, and saved recipes cut short. Each was reported.
- Removing a product beside a mistyped amount, moving baths by keys, and remarks typed by an input method.
- Holding Enter down, double taps on Save, and double taps on a dialog's Cancel on eight sizes of screen, from 320 by 568 up.
