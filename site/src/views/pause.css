/* A practice has three buttons, which a phone has no room for in one row. */
.actions { flex-wrap: wrap }
