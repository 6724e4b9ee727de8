.masthead {
  display: flex;
  flex-wrap: wrap;
  gap: .5rem;
  align-items: center;
  padding: .55rem 1rem;
  background: #1b3049;
  color: #fff;
}
.masthead hgroup { display: flex; flex-wrap: wrap; gap: 0 1rem; align-items: baseline; margin-right: auto }
.masthead h1 { margin: 0; font-size: 1.5rem }
.masthead h1 span { color: #f2b13c; font-style: italic; font-weight: 400 }
.masthead p { margin: 0; color: #c3cfdd }
