h1 { display: flex; align-items: center; gap: .75rem; font-size: 1.5rem }
hgroup p { max-width: none }
nav { --gap: .375rem; flex-wrap: nowrap }
input { width: auto }
