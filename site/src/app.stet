import ./views/flat_sheet { FlatSheet }

view Page() {
  <main><FlatSheet/></main>
}
