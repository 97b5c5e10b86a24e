form { max-width: none }
select { width: auto }
form :global(input) { max-width: 6rem }
