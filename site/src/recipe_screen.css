.columns { align-items: start; --column-width: 22rem }
select { flex: 1; width: auto; min-width: 0 }
