header { display: flex; flex-wrap: wrap; gap: .4rem; align-items: center; margin-bottom: .4rem }
h3 { margin: 0 auto 0 0; font-size: 1.15rem }
