label { display: flex; align-items: center; gap: .5rem; white-space: nowrap }
select { width: 14rem }
p { max-width: none; margin: 0; align-self: center }
