// What a stub does to a notebook, as its reader sees it.
part of notebook

// A tear takes out the page that was chosen, and leaves each other as it was, in the same order.
pub proof fn tears_out_just_one(book: Notebook, before: Stubs, after: Stubs, chosen: Page) {
  require book.pages.has(chosen)
  require every stub: Stub {
    after.all.has(stub) == (before.all.has(stub) or stub == stub_of(chosen))
  }

  claim after.pages_left(book.pages)
    == book.pages.filter(page => not before.has(page) and page != chosen)

  prove every page in book.pages { (page.number == chosen.number) == (page == chosen) }
}

// Whatever notebook any tab has saved since, and whatever else has been torn out.
pub proof fn never_comes_back(book: Notebook, torn: Stubs, chosen: Page) {
  require torn.all.has(stub_of(chosen))
  claim not torn.pages_left(book.pages).has(chosen)
}
