// Washes a batch and types its remarks, on a clock that skips the runs. It starts late in the
// evening, so that a batch ends on another day than it was loaded.
let skipped = Date.parse("2027-03-01T23:30:00Z") - Date.now();
const realNow = Date.now;
Date.now = () => realNow() + skipped;

// The page waits half a second after each step, which would make this slow.
const realTimeout = setTimeout;
window.setTimeout = (wake, time, ...rest) => realTimeout(wake, time / 10, ...rest);

const sleep = (time) => new Promise((wake) => realTimeout(wake, time));
const find = (selector) => document.querySelector(selector);
const withText = (selector, text) =>
  [...document.querySelectorAll(selector)].find((element) => element.textContent.includes(text));

async function until(look) {
  while (!look()) await sleep(50);
  return look();
}

function enter(field, value) {
  field.value = value;
  for (const type of ["input", "change"]) field.dispatchEvent(new Event(type, { bubbles: true }));
}

window.wash = async (recipe, lot, extraRinses) => {
  const option = await until(() => withText("option", recipe));
  enter(find("select"), option.value);
  enter(find("input"), "80");
  enter(withText("label", "Lot or order").control, lot);
  const second = find("[role=switch]").checked ? 1000 / 60 : 1000;
  (await until(() => withText("button:enabled", "Start the batch"))).click();

  while (!withText(".instruction", "Unload")) {
    const rinse = withText("button", "Rinse first");
    const wantsRinse = rinse && document.querySelectorAll(".route li.done").length < extraRinses;
    const next = wantsRinse ? rinse : find(".prompt button.go, [data-shade=matches]");
    const timer = find("progress");
    if (next) next.click();
    else if (timer) skipped += Math.ceil((timer.max - timer.value) * second);
    await (timer && !next ? until(() => find(".prompt button.go")) : sleep(100));
  }

  // This leaves time for the last step to be saved.
  await sleep(2000);
};

window.remark = async (remarks) => {
  enter(await until(() => find("textarea")), remarks);
  await until(() => find(".remarks").textContent === remarks);
};
