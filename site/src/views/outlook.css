.outlook { display: flex; gap: .3rem; align-items: center; margin: .35rem 0 0; color: var(--caution); font-size: .8rem; overflow-wrap: anywhere }
.outlook.ready { color: var(--good); font-weight: 600 }
