// Washes a batch and types its remarks, on a clock that skips the runs. It starts late in the
// evening, so that a batch ends on another day than it was loaded.
setClock(Date.parse("2027-03-01T23:30:00Z"));

// The page waits half a second after each step, which would make this slow.
window.setTimeout = (wake, time, ...rest) => realTimeout(wake, time / 10, ...rest);

window.wash = async (recipe, lot, extraRinses) => {
  await enterLoad(recipe);
  enter(withText("label", "Lot or order").control, lot);
  const second = find("[role=switch]").checked ? 1000 / 60 : 1000;
  (await soon("the batch can start", () => withText("button:enabled", "Start the batch"))).click();

  while (!withText(".instruction", "Unload")) {
    const rinse = withText("button", "Rinse first");
    const wantsRinse = rinse && document.querySelectorAll(".route li.done").length < extraRinses;
    const next = wantsRinse ? rinse : find(".prompt button.go, [data-shade=matches]");
    const timer = find("progress");
    if (next) next.click();
    else if (timer) skip(Math.ceil((timer.max - timer.value) * second));
    await (timer && !next ? soon("the run is due", () => find(".prompt button.go")) : sleep(100));
  }

  // This leaves time for the last step to be saved.
  await sleep(2000);
};

window.remark = async (remarks) => {
  enter(await soon("the record is shown", () => find("textarea")), remarks);
  await soon("the remarks are on the paper", () => find(".remarks").textContent === remarks);
};
