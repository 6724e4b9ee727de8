.file-buttons { display: flex; flex-wrap: wrap; gap: 0 .5rem; justify-content: end; padding: 0 1rem; border-inline-start: 1px solid #fff3 }

@media (width < 78rem) {
  .file-buttons { padding-block: .2rem; border-inline-start: none; border-top: 1px solid #fff3 }
}

@media (width < 50rem) {
  .file-buttons { padding-inline: .4rem }
}
