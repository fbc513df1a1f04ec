.discussion { margin-top: 1rem }
.list:empty { display: none }
.note { align-items: start }
.note p { margin: 0; white-space: pre-wrap; overflow-wrap: anywhere }
form, textarea { width: 100%; max-width: none }
