form { max-width: none }
[role=status] { margin: 0; font-weight: 600 }
