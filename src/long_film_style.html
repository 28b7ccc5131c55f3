<style>
@keyframes play { to { translate: var(--pull) } }
</style>
