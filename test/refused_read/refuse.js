// The batches are kept in IndexedDB.
IDBFactory.prototype.open = () => {
  throw new DOMException("", "UnknownError");
};

// This leaves the page time to give up waiting, and to show a guess if it's going to.
window.settledText = async () => {
  await soon("the page is shown", () => find("main"));
  await sleep(5000);
  return find("main").innerHTML.replace(/<[^>]*>/g, " ");
};
